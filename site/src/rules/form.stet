// A source as it's being typed, and the checks that turn it into one.
import unicode
import ./dates { DocumentDate, Span, Year }
import ./outline { Outline }
import ./source { Kind, Owner, Source, SourceId, Tenure, Wording }

pub data Row {
  key id: Int,
  owner: Text = "",
  from: Text = "",
  to: Text = "",
  wording: Wording = :certain,
  is_approximate: Bool = false,
}

pub data Form {
  id: SourceId,
  title: Text = "",
  kind: Kind = :catalog,
  date: Text = "",
  relied_on: SourceId? = none,
  rows: List<Row> = [Row { id: 0 }],
  next_row: Int = 1,
  note: Text = "",
}

// The field that has to be mended. A claim's fields go by the id of their row.
pub type Field = title | date | relied_on | owner(Int) | from(Int) | to(Int)
pub data Problem { field: Field, message: Text }

pub fn Form.of(source: Source) -> Form {
  var form = Form {
    id: source.id,
    title: source.title,
    kind: source.kind,
    date: "{source.date}",
    relied_on: source.relied_on,
    note: source.note,
  }

  form.copy_claims(source)
  form
}

pub fn Form.add_row(edit self) {
  @rows.push(Row { id: @next_row })
  @next_row += 1
}

fn Row.is_blank(self) -> Bool { @owner.is_blank() and @from.is_blank() and @to.is_blank() }

fn Form.names(self, owner: Owner) -> Bool {
  @rows.any(row => Owner.named(row.owner)?.key == owner.key)
}

// A source's claims about the owners that the form doesn't have yet.
pub fn Form.claims_to_copy(self, source: Source) -> List<Tenure> {
  source.tenures.filter(tenure => not @names(tenure.owner))
}

pub fn Form.copy_claims(edit self, source: Source) {
  for tenure in @claims_to_copy(source) {
    @rows.retain(row => not row.is_blank())
    @rows.push(Row {
      id: @next_row,
      owner: tenure.owner.name,
      from: "{tenure.years.from}",
      to: "{tenure.years.to}",
      wording: tenure.wording,
      is_approximate: tenure.is_approximate,
    })

    @next_row += 1
  }
}

// The source above this one where a claim about the owner first appears, if there is one.
pub fn Form.first_told(self, outline: Outline, owner: Owner) -> Source? {
  parent = try outline.position_of(try @relied_on)
  (outline.entries[parent].above + [parent])
    .map(up => outline.entries[up].source)
    .first_where(source => source.names(owner))
}

// Fails with the first Problem. Rows that were left blank are dropped.
pub fn Form.read(self, today: DocumentDate) -> Source {
  title = unicode.trim(@title)
  if title.is_empty() {
    fail Problem { field: :title, message: "Give the source a title." }
  }

  date = DocumentDate.read(@date)
    else fail Problem { field: :date, message: "Write the date as 1974, 1974-03 or 1974-03-12." }
  if date.is_after(today) {
    fail Problem { field: :date, message: "That date hasn't come yet." }
  }

  tenures = @rows.filter(row => not row.is_blank()).map(row => row.read(date))
  Source {
    id: @id,
    title,
    kind: @kind,
    date,
    relied_on: @relied_on,
    tenures,
    note: unicode.trim(@note),
  }
}

fn Row.read(self, date: DocumentDate) -> Tenure {
  owner = Owner.named(@owner) else fail Problem { field: :owner(@id), message: "Name the owner." }
  from = read_year(@from, :from(@id), date)
  to = if @to.is_blank() { from } else { read_year(@to, :to(@id), date) }
  if to < from {
    fail Problem { field: :to(@id), message: "The last year can't be before the first." }
  }

  Tenure { owner, years: Span { from, to }, wording: @wording, is_approximate: @is_approximate }
}

fn read_year(typed: Str, field: Field, date: DocumentDate) -> Year {
  year = Year.of(typed.trim().to_int() else 0)
    else fail Problem { field, message: "Write a year with four digits." }
  if year > date.year {
    fail Problem { field, message: "A source from {date.year} can't speak for {year}." }
  }

  year
}
