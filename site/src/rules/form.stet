// A source as it's being typed, and the checks that turn it into one.
import unicode
import ./beginnings
import ./dates { DocumentDate, Span, Year }
import ./outline { Outline }
import ./source { Kind, Owner, Source, SourceId, Tenure, Wording }

pub data Row {
  key id: Int,
  owner: Text = "",
  from: Text = "",
  to: Text = "",
  wording: Wording = :certain,
  is_approximate: Bool = false,
}

// A place in "Also relied on", which shows its `source`.
//
// Setting "Relied on" to that source makes the two change places, as a drag does, so that no link
// is lost. But the arrow keys set it to every entry that they pass, and a swap that was really made
// at each would shuffle the links. So a slot stays as it is, and just shows `stand_in` meanwhile:
// the source that "Relied on" would otherwise lose.
pub data Slot { source: SourceId, stand_in: SourceId? }

fn Slot.shown(self, relied_on: SourceId?) -> SourceId? {
  if relied_on == @source { @stand_in } else { @source }
}

pub data Form {
  id: SourceId,
  title: Text = "",
  kind: Kind = :catalog,
  date: Text = "",
  relied_on: SourceId? = none,
  slots: List<Slot> = [],
  // What's typed in "Also relied on" and hasn't been picked, without the spaces around it.
  unpicked: Text = "",
  rows: List<Row> = [Row { id: 0 }],
  next_row: Int = 1,
  note: Text = "",
}

// The field that has to be mended. A claim's fields go by the id of their row.
pub type Field = title | date | relied_on | also_relied_on | owner(Int) | from(Int) | to(Int)
pub data Problem { field: Field, message: Text }

pub fn Form.of(source: Source) -> Form {
  var form = Form {
    id: source.id,
    title: source.title,
    kind: source.kind,
    date: "{source.date}",
    relied_on: source.relied_on,
    slots: source.others().map(id => Slot { source: id, stand_in: source.relied_on }),
    note: source.note,
  }

  form.copy_claims([source])
  form
}

// What "Also relied on" shows, and saves.
pub fn Form.also_relied_on(self) -> List<SourceId> {
  claim every id: SourceId { result.has(id) == @shows(id) }

  ids = @slots.filter_map(slot => slot.shown(@relied_on))
  Set.of(ids.filter(id => @relied_on != id)).keys()
}

spec fn Form.shows(self, id: SourceId) -> Bool {
  @relied_on != id and any slot in @slots {
    slot.source == id or (@relied_on == slot.source and slot.stand_in == id)
  }
}

// Takes what "Also relied on" holds once a source has been added or taken out by hand.
pub fn Form.set_also_relied_on(edit self, chosen: [SourceId]) {
  claim if @also_relied_on() returns now {
    every id: SourceId { now.has(id) == (chosen.has(id) and @relied_on != id) }
  }

  shown = @also_relied_on()
  @take_out(shown.filter(id => not chosen.has(id)))
  @give_slots(chosen.filter(id => not shown.has(id)))
}

// A source that's taken out loses its slot. It stops standing in as well, or it would come back
// when "Relied on" is next set to that slot's source.
fn Form.take_out(edit self, ids: [SourceId]) {
  proved require every id in ids { @relied_on != id }
  claim @relied_on == old @relied_on
  claim every id: SourceId { @shows(id) == ((old self).shows(id) and not ids.has(id)) }

  @slots = @slots.filter(slot => not ids.has(slot.source)).map(slot => {
    if slot.stand_in is some(id) and ids.has(id) { Slot { ..slot, stand_in: none } } else { slot }
  })
}

// A new slot's stand-in is the source in "Relied on". But if that has a slot to go back to, it
// can't be lost, and the one at risk is the one that's standing in for it.
fn Form.give_slots(edit self, ids: [SourceId]) {
  claim @relied_on == old @relied_on
  claim every id: SourceId {
    @shows(id) == ((old self).shows(id) or (ids.has(id) and @relied_on != id))
  }

  own_slot = @slots.first_where(slot => @relied_on == slot.source)
  stand_in = if own_slot is some(slot) { slot.stand_in } else { @relied_on }
  @slots.append(ids.map(source => Slot { source, stand_in }))
}

// The positions of the sources that it relied on, of those that are still in the outline.
fn Form.parents(self, outline: Outline) -> List<Size> {
  ids = if @relied_on is some(id) { [id] + @also_relied_on() } else { @also_relied_on() }
  ids.filter_map(id => outline.position_of(id))
}

pub fn Form.sources_relied_on(self, outline: Outline) -> List<Source> {
  @parents(outline).map(at => outline.entries[at].source)
}

pub fn Form.add_row(edit self) {
  @rows.push(Row { id: @next_row })
  @next_row += 1
}

fn Row.is_blank(self) -> Bool { @owner.is_blank() and @from.is_blank() and @to.is_blank() }

fn Form.names(self, owner: Owner) -> Bool {
  @rows.any(row => Owner.named(row.owner)?.key == owner.key)
}

// These sources' claims about the owners that the form doesn't have yet. One that several of them
// make in the same words is taken once.
pub fn Form.claims_to_copy(self, sources: [Source]) -> List<Tenure> {
  var found = List<Tenure>()
  for source in sources {
    found.append(source.tenures.filter(tenure => {
      not found.any(known => says_the_same(known, tenure)) and not @names(tenure.owner)
    }))
  }

  found
}

fn says_the_same(one: Tenure, other: Tenure) -> Bool {
  one.owner.key == other.owner.key and one == Tenure { ..other, owner: one.owner }
}

pub fn Form.copy_claims(edit self, sources: [Source]) {
  for tenure in @claims_to_copy(sources) {
    @rows.retain(row => not row.is_blank())
    @rows.push(Row {
      id: @next_row,
      owner: tenure.owner.name,
      from: "{tenure.years.from}",
      to: "{tenure.years.to}",
      wording: tenure.wording,
      is_approximate: tenure.is_approximate,
    })

    @next_row += 1
  }
}

// The sources above this one in which a claim about the owner first appears.
pub fn Form.first_told(self, outline: Outline, owner: Owner) -> List<Source> {
  beginnings.first_told(outline, outline.with_all_above(@parents(outline)), owner)
}

// Fails with the first Problem. Rows that were left blank are dropped.
pub fn Form.read(self, today: DocumentDate) -> Source {
  title = unicode.trim(@title)
  if title.is_empty() {
    fail Problem { field: :title, message: "Give the source a title." }
  }

  date = DocumentDate.read(@date)
    else fail Problem { field: :date, message: "Write the date as 1974, 1974-03 or 1974-03-12." }
  if date.is_after(today) {
    fail Problem { field: :date, message: "That date hasn't come yet." }
  }

  if not @unpicked.is_empty() {
    fail Problem {
      field: :also_relied_on,
      message: "Pick a source from the list under “Also relied on”, or clear the text there.",
    }
  }

  tenures = @rows.filter(row => not row.is_blank()).map(row => row.read(date))
  Source {
    id: @id,
    title,
    kind: @kind,
    date,
    relied_on: @relied_on,
    also_relied_on: @also_relied_on(),
    tenures,
    note: unicode.trim(@note),
  }
}

fn Row.read(self, date: DocumentDate) -> Tenure {
  owner = Owner.named(@owner) else fail Problem { field: :owner(@id), message: "Name the owner." }
  from = read_year(@from, :from(@id), date)
  to = if @to.is_blank() { from } else { read_year(@to, :to(@id), date) }
  if to < from {
    fail Problem { field: :to(@id), message: "The last year can't be before the first." }
  }

  Tenure { owner, years: Span { from, to }, wording: @wording, is_approximate: @is_approximate }
}

fn read_year(typed: Str, field: Field, date: DocumentDate) -> Year {
  year = Year.of(typed.trim().to_int() else 0)
    else fail Problem { field, message: "Write a year with four digits." }
  if year > date.year {
    fail Problem { field, message: "A source from {date.year} can't speak for {year}." }
  }

  year
}
