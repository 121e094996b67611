// The game in progress, which is saved in the browser, and what follows from it.
import storage
import ./rules/estate { Estate }
import ./rules/week

live saved = storage.slot("estate", Estate())

pub live estate = @saved.value
pub live fitted = @estate.fitted()
pub live staying = @estate.staying()

// These are apart so that a new fee only runs the week again if it changes who comes.
pub live bells = @estate.bells()
pub live servants = @estate.household.servants
pub live planned_week = week.run(@servants, @bells, @fitted)
