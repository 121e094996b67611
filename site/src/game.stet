// The game in progress, which is saved in the browser, and what follows from it.
import storage
import ./rules/estate { Estate }

live saved = storage.slot("estate", Estate())

pub live estate = @saved.value
pub live fitted = @estate.fitted()
pub live staying = @estate.staying()
