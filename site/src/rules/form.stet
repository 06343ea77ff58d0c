// A source as it's being typed, and the checks that turn it into one.
import unicode
import ./beginnings
import ./dates { DocumentDate, Span, Year }
import ./outline { Outline }
import ./source { Kind, Owner, Source, SourceId, Tenure, Wording }

pub data Row {
  key id: Int,
  owner: Text = "",
  from: Text = "",
  to: Text = "",
  wording: Wording = :certain,
  is_approximate: Bool = false,
}

// A source that was put in "Also relied on". While "Relied on" is that very source, its place goes
// to `partner`, which is what "Relied on" was when it was put there.
pub data Other { id: SourceId, partner: SourceId? }

// "Relied on" changes nothing else here, so the entries that the arrow keys pass leave no trace.
pub data Form {
  id: SourceId,
  title: Text = "",
  kind: Kind = :catalog,
  date: Text = "",
  relied_on: SourceId? = none,
  others: List<Other> = [],
  // What's typed in "Also relied on" and hasn't been picked, without the spaces around it.
  unpicked: Text = "",
  rows: List<Row> = [Row { id: 0 }],
  next_row: Int = 1,
  note: Text = "",
}

// The field that has to be mended. A claim's fields go by the id of their row.
pub type Field = title | date | relied_on | also_relied_on | owner(Int) | from(Int) | to(Int)
pub data Problem { field: Field, message: Text }

pub fn Form.of(source: Source) -> Form {
  var form = Form {
    id: source.id,
    title: source.title,
    kind: source.kind,
    date: "{source.date}",
    relied_on: source.relied_on,
    others: source.others().map(id => Other { id, partner: source.relied_on }),
    note: source.note,
  }

  form.copy_claims([source])
  form
}

// What "Also relied on" shows, and saves.
pub fn Form.also_relied_on(self) -> List<SourceId> {
  claim every id: SourceId {
    result.has(id)
      == (@relied_on != id and any other in @others {
        other.id == id or (@relied_on == other.id and other.partner == id)
      })
  }

  ids = @others.filter_map(other => if @relied_on == other.id { other.partner } else { other.id })
  Set.of(ids.filter(id => @relied_on != id)).keys()
}

// Takes what "Also relied on" holds once a source has been added or taken out by hand.
pub fn Form.set_also_relied_on(edit self, chosen: [SourceId]) {
  claim if @also_relied_on() returns now {
    every id: SourceId { now.has(id) == (chosen.has(id) and @relied_on != id) }
  }

  shown = @also_relied_on()
  taken_out = shown.filter(id => not chosen.has(id))
  kept = @others.filter(other => not taken_out.has(other.id)).map(other => {
    if other.partner is some(id) and taken_out.has(id) {
      Other { ..other, partner: none }
    } else {
      other
    }
  })

  partner = if kept.first_where(other => @relied_on == other.id) is some(swapped) {
    swapped.partner
  } else {
    @relied_on
  }

  @others = kept + chosen.filter(id => not shown.has(id)).map(id => Other { id, partner })
}

// The positions of the sources that it relied on, of those that are still in the outline.
fn Form.parents(self, outline: Outline) -> List<Size> {
  ids = if @relied_on is some(id) { [id] + @also_relied_on() } else { @also_relied_on() }
  ids.filter_map(id => outline.position_of(id))
}

pub fn Form.sources_relied_on(self, outline: Outline) -> List<Source> {
  @parents(outline).map(at => outline.entries[at].source)
}

pub fn Form.add_row(edit self) {
  @rows.push(Row { id: @next_row })
  @next_row += 1
}

fn Row.is_blank(self) -> Bool { @owner.is_blank() and @from.is_blank() and @to.is_blank() }

fn Form.names(self, owner: Owner) -> Bool {
  @rows.any(row => Owner.named(row.owner)?.key == owner.key)
}

// These sources' claims about the owners that the form doesn't have yet. One that several of them
// make in the same words is taken once.
pub fn Form.claims_to_copy(self, sources: [Source]) -> List<Tenure> {
  var found = List<Tenure>()
  for source in sources {
    found.append(source.tenures.filter(tenure => {
      not found.any(known => says_the_same(known, tenure)) and not @names(tenure.owner)
    }))
  }

  found
}

fn says_the_same(one: Tenure, other: Tenure) -> Bool {
  one.owner.key == other.owner.key and one == Tenure { ..other, owner: one.owner }
}

pub fn Form.copy_claims(edit self, sources: [Source]) {
  for tenure in @claims_to_copy(sources) {
    @rows.retain(row => not row.is_blank())
    @rows.push(Row {
      id: @next_row,
      owner: tenure.owner.name,
      from: "{tenure.years.from}",
      to: "{tenure.years.to}",
      wording: tenure.wording,
      is_approximate: tenure.is_approximate,
    })

    @next_row += 1
  }
}

// The sources above this one in which a claim about the owner first appears.
pub fn Form.first_told(self, outline: Outline, owner: Owner) -> List<Source> {
  beginnings.first_told(outline, outline.with_all_above(@parents(outline)), owner)
}

// Fails with the first Problem. Rows that were left blank are dropped.
pub fn Form.read(self, today: DocumentDate) -> Source {
  title = unicode.trim(@title)
  if title.is_empty() {
    fail Problem { field: :title, message: "Give the source a title." }
  }

  date = DocumentDate.read(@date)
    else fail Problem { field: :date, message: "Write the date as 1974, 1974-03 or 1974-03-12." }
  if date.is_after(today) {
    fail Problem { field: :date, message: "That date hasn't come yet." }
  }

  if not @unpicked.is_empty() {
    fail Problem {
      field: :also_relied_on,
      message: "Pick a source from the list under “Also relied on”, or clear the text there.",
    }
  }

  tenures = @rows.filter(row => not row.is_blank()).map(row => row.read(date))
  Source {
    id: @id,
    title,
    kind: @kind,
    date,
    relied_on: @relied_on,
    also_relied_on: @also_relied_on(),
    tenures,
    note: unicode.trim(@note),
  }
}

fn Row.read(self, date: DocumentDate) -> Tenure {
  owner = Owner.named(@owner) else fail Problem { field: :owner(@id), message: "Name the owner." }
  from = read_year(@from, :from(@id), date)
  to = if @to.is_blank() { from } else { read_year(@to, :to(@id), date) }
  if to < from {
    fail Problem { field: :to(@id), message: "The last year can't be before the first." }
  }

  Tenure { owner, years: Span { from, to }, wording: @wording, is_approximate: @is_approximate }
}

fn read_year(typed: Str, field: Field, date: DocumentDate) -> Year {
  year = Year.of(typed.trim().to_int() else 0)
    else fail Problem { field, message: "Write a year with four digits." }
  if year > date.year {
    fail Problem { field, message: "A source from {date.year} can't speak for {year}." }
  }

  year
}
