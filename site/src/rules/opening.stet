// The forms' rules, for an object that comes from a file. They aren't on the saved types, since
// work that's already saved has to open whatever its dates and titles, and whatever the clock says.
import unicode
import ./dates { DocumentDate }
import ./shelf { Dossier }
import ./source { Source }

pub type Flaw = untitled_object | untitled_source(Source) | future_date(Source)

pub fn first_flaw(dossier: Dossier, today: DocumentDate) -> Flaw? {
  claim (result is none)
    == (not is_blank(dossier.title) and every entry in dossier.outline.entries {
      not is_blank(entry.source.title) and not entry.source.date.is_after(today)
    })

  // What it reports is so, and a source that's reported for its date has a title to go by.
  claim match result {
    none => true
    some(:untitled_object) => is_blank(dossier.title)
    some(:untitled_source(source)) => dossier.outline.holds(source) and is_blank(source.title)
    some(:future_date(source)) =>
      dossier.outline.holds(source) and source.date.is_after(today) and not is_blank(source.title)
  }

  if is_blank(dossier.title) { return :untitled_object }
  for entry in dossier.outline.entries {
    if is_blank(entry.source.title) { return :untitled_source(entry.source) }
    if entry.source.date.is_after(today) { return :future_date(entry.source) }
  }

  none
}

fn is_blank(title: Str) -> Bool { unicode.trim(title).is_empty() }

pub fn explain(flaw: Flaw) -> Text {
  match flaw {
    :untitled_object => "The object has a blank title."
    :untitled_source(source) => "A source dated {source.date.in_words()} has a blank title."
    :future_date(source) =>
      "The date of “{source.title}” ({source.date.in_words()}) hasn't come yet."
  }
}
