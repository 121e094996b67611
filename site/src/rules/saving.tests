// Which saved games can be read.
import json
import ./estate { Estate }

test "an estate reads back as it was saved" {
  var estate = Estate()
  estate.order(:taps)
  estate.close_year()
  expect json.decode<Estate>(json.encode(estate)) == estate
}

test "a save isn't read if a room or a servant's name is shared, or an order is beyond the cash" {
  saved = json.encode(Estate())
  (sound, forged) = each(
    (`"room":"wren"`, `"room":"lark"`),
    (`"ordered":[]`, `"ordered":["lift"]`),
    (`"Bess"`, `"Ada"`),
  )
  expect saved.contains(sound) and json.try_decode<Estate>(saved) is not none
  expect json.try_decode<Estate>(saved.replace(sound, forged)) is none
}

test "a save isn't read if its brochure boasts of what isn't on offer" {
  var estate = Estate()
  estate.set_offered(:boots, true)
  estate.set_brochure(:boots)
  saved = json.encode(estate)
  expect json.try_decode<Estate>(saved) == estate
  expect json.try_decode<Estate>(saved.replace(`["boots"]`, `["flowers"]`)) is none
}
