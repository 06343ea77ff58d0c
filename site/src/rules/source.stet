// A source, and what it claims about who owned the object.
import unicode
import ./dates { DocumentDate, Span }

// What's left of a name without its case, its spaces, the shape of its apostrophes, and the
// invisible characters that come with pasted text.
pub type NameKey { pub readonly text: Text }

fn is_unseen(char: Char) -> Bool { char.is_space() or unicode.is_default_ignorable(char) }

pub fn NameKey.of(name: Str) -> NameKey {
  folded = unicode.name_key(unicode.split_where(name, is_unseen).join(""))
  NameKey { text: folded.replace("’", "'").replace("‘", "'").replace("ʼ", "'") }
}

// Someone who is said to have owned the object. Sources mean the same owner if the keys are equal,
// so a change of case, spacing or apostrophe can't pass a repetition off as a new claim. Only the
// name is saved, and the key is worked out as it's read.
pub type Owner { pub readonly name: Text, pub readonly key: NameKey }

// Returns none for a blank name.
pub fn Owner.named(typed: Str) -> Owner? {
  name = unicode.words(typed).map(word => Text(word)).join(" ")
  if name.is_empty() { return none }
  Owner { name, key: NameKey.of(name) }
}

pub Owner is StandIn {
  fn stand_in(self) -> Text { @name }
  fn from_stand_in(take name: Text) -> Owner? { Owner.named(name) }
}

// How sure a source sounds, from the least to the most.
pub table Wording | label: Str {
  rumored         | "said to be"
  probable        | "probably"
  certain         | "stated as fact"
}

// One ownership claim. `is_approximate` says that its dates came with a "circa".
pub data Tenure {
  owner: Owner,
  years: Span,
  wording: Wording = :certain,
  is_approximate: Bool = false,
}

pub fn Tenure.dates(self) -> Text {
  if @is_approximate { "c. {@years}" } else { "{@years}" }
}

// What the source says about the owner, such as "probably c. 1950–1968".
pub fn Tenure.phrase(self) -> Text {
  if @wording == :certain { @dates() } else { "{@wording.label} {@dates()}" }
}

pub fn Tenure.contradicts(self, other: Tenure) -> Bool {
  @owner.key != other.owner.key and @years.collides_with(other.years)
}

pub table Kind | label: Str {
  catalog      | "Catalog"
  letter       | "Letter"
  invoice      | "Invoice"
  register     | "Register"
  photograph   | "Photograph"
  publication  | "Publication"
  other        | "Other"
}

pub type SourceId = Int

// `relied_on` is the source that this one is nested under, which an original doesn't have. That
// only decides its place in the outline, so those in `also_relied_on` count just as much.
pub data Source {
  key id: SourceId,
  title: Text,
  kind: Kind = :other,
  date: DocumentDate,
  relied_on: SourceId? = none,
  also_relied_on: List<SourceId> = [],
  tenures: List<Tenure> = [],
  note: Text = "",
  is_doubted: Bool = false,
}
  where tenures.all(tenure => tenure.years.to <= date.year),
    "can't speak for years after its own date"

pub fn Source.names(self, owner: Owner) -> Bool {
  @tenures.any(tenure => tenure.owner.key == owner.key)
}

pub fn Source.tenures_of(self, owner: Owner) -> List<Tenure> {
  claim every tenure: Tenure {
    result.has(tenure) == (@tenures.has(tenure) and tenure.owner.key == owner.key)
  }

  @tenures.filter(tenure => tenure.owner.key == owner.key)
}

pub fn Source.relies_on(self, id: SourceId) -> Bool { @relied_on == id or @also_relied_on.has(id) }

// What it relied on besides the source that it's nested under. A file may name one twice.
pub fn Source.others(self) -> List<SourceId> {
  claim every id: SourceId { result.has(id) == (@relies_on(id) and @relied_on != id) }

  Set.of(@also_relied_on.filter(id => @relied_on != id)).keys()
}

// All that it relied on, once each, beginning with the source that it's nested under.
pub fn Source.links(self) -> List<SourceId> {
  claim every id: SourceId { result.has(id) == @relies_on(id) }

  if @relied_on is some(parent) { [parent] + @others() } else { @others() }
}

// What a source also relied on once it has moved. Under one of `others`, the two change places.
pub fn others_after_move(others: [SourceId], from: SourceId?, to: SourceId?) -> List<SourceId> {
  claim every id: SourceId {
    result.has(id)
      == ((others.has(id) and to != id)
        or (from == id and to is some(parent) and others.has(parent)))
  }

  others.filter_map(id => if to == id { from } else { id })
}

test "an owner is the same in any case and spacing" {
  expect Owner.named("  BARON  von\u{a0}Éssen ")?.key == Owner.named("Baron von éssen")?.key
  expect Owner.named(" Baron  von Essen")?.name == "Baron von Essen"
  expect Owner.named(" \t") is none
}
