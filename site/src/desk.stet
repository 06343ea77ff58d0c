// The page's state: the saved dossiers, which one is open, and all that follows from it.
import storage
import ./rules/example
import ./rules/outline { Outline }
import ./rules/scale { Scale }
import ./rules/shelf { Shelf }
import ./rules/tellings { tellings }
import ./rules/timeline { Timeline }

live store = storage.slot("shelf", Shelf { dossiers: [example.dossier(1)] })

var open_id = 1

pub live dossier = @store.value.open(@open_id)
pub live outline = @dossier?.outline else Outline()
pub live told = tellings(@outline)
pub live timeline = Timeline.of(@outline)
pub live scale = @timeline.map(found => Scale.around(found.years))
