// The objects that a researcher is working on, as they're saved.
import json { Json }
import ./outline { Outline }

// All that's known of one object. This is also what a downloaded file holds.
pub data Dossier { key id: Int, title: Text, description: Text = "", outline: Outline }

pub Dossier is Json {
  is_saved = true
  outline as "sources"
}

pub data Shelf { dossiers: List<Dossier> }
pub Shelf is Json

pub fn Shelf.find(self, id: Int) -> Dossier? { @dossiers.first_where(dossier => dossier.id == id) }

// The dossier that has this id, or else the first.
pub fn Shelf.open(self, id: Int) -> Dossier? { @find(id) else @dossiers.first() }

// Adds a dossier, or replaces the one that has its id.
pub fn Shelf.put(edit self, dossier: Dossier) {
  claim @open(dossier.id) == dossier
  claim every at, other in old @dossiers { other.id == dossier.id or @dossiers[at] == other }
  claim @dossiers.size
    == old @dossiers.size + Int(every other in old @dossiers { other.id != dossier.id })

  if @dossiers.find_where(other => other.id == dossier.id) is some(at) {
    @dossiers[at] = dossier
  } else {
    @dossiers.push(dossier)
  }
}
