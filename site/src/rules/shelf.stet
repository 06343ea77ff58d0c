// The objects that a researcher is working on, as they're saved.
import json { Json }
import ./outline { Outline }

// All that's known of one object. This is also what a downloaded file holds.
pub data Dossier { key id: Int, title: Text, description: Text = "", outline: Outline }

pub Dossier is Json {
  is_saved = true
  outline as "sources"
}

pub data Shelf { dossiers: List<Dossier> }
pub Shelf is Json

pub fn Shelf.find(self, id: Int) -> Dossier? { @dossiers.first_where(dossier => dossier.id == id) }

// The dossier that has this id, or else the first.
pub fn Shelf.open(self, id: Int) -> Dossier? { @find(id) else @dossiers.first() }

// Adds a dossier, or replaces the one that has its id.
pub fn Shelf.put(edit self, dossier: Dossier) {
  claim @open(dossier.id) == dossier
  claim every at, other in old @dossiers { other.id == dossier.id or @dossiers[at] == other }
  claim @dossiers.size
    == old @dossiers.size + Int(every other in old @dossiers { other.id != dossier.id })

  if @dossiers.find_where(other => other.id == dossier.id) is some(at) {
    @dossiers[at] = dossier
  } else {
    @dossiers.push(dossier)
  }
}

// The dossier has gained a source since the question about deleting it.
pub data Grown { now: Dossier }

fn Dossier.counts_all_of(self, now: Dossier) -> Bool {
  now.outline.entries.all(entry => @outline.position_of(entry.source.id) is not none)
}

// `asked` is the dossier whose sources the question counted.
pub fn Shelf.delete(edit self, asked: Dossier) {
  // No source goes that wasn't counted.
  claim every dossier in old @dossiers {
    @dossiers.has(dossier)
      or (dossier.id == asked.id and every entry in dossier.outline.entries {
        any counted in asked.outline.entries { counted.source.id == entry.source.id }
      })
  }

  claim if fails { identical(self, old self) } else { @find(asked.id) is none }

  if @dossiers.first_where(now => now.id == asked.id and not asked.counts_all_of(now))
      is some(now) {
    fail Grown { now }
  }

  @dossiers.retain(dossier => dossier.id != asked.id)
}
