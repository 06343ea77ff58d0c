// Short ways to write sources in a test.
import ./dates { DocumentDate, Span, Year }
import ./source { Owner, Source, SourceId, Tenure, Wording }

pub fn owner(name: Str) -> Owner { Owner.named(name) else panic("a blank name") }

pub fn held(
  name: Str,
  from: Year,
  to: Year,
  wording: Wording = :certain,
  circa: Bool = false,
) -> Tenure {
  Tenure { owner: owner(name), years: Span { from, to }, wording, is_approximate: circa }
}

pub fn document(
  id: SourceId,
  date: Str,
  tenures: List<Tenure> = [],
  under: SourceId? = none,
  also: List<SourceId> = [],
  is_doubted: Bool = false,
  title: Str? = none,
) -> Source {
  Source {
    id,
    title: title else "Source {id}",
    date: DocumentDate.read(date) else panic("not a date"),
    relied_on: under,
    also_relied_on: also,
    tenures,
    is_doubted,
  }
}

// Letter, Catalog under it and Sale under that, which all make the same claim.
pub fn chain() -> List<Source> {
  baron = held("Baron", 1950, 1968)
  [
    document(1, "1974", [baron], title: "Letter"),
    document(2, "1990", [baron], under: 1, title: "Catalog"),
    document(3, "2000", [baron], under: 2, title: "Sale"),
  ]
}
