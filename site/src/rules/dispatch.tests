import ./house { Room }

// A maid who is free at this spot, one minute into the week.
fn maid_at(spot: Spot) -> Timesheet {
  var sheet = Timesheet(Servant { name: "", role: :maid, day_off: :sunday })
  bell = Bell { rung_at: 0, chore: :coal, cause: :whim(:rose) }
  errand = Errand { bell, starts: 0, ends: 1, from: sheet.spot, to: spot, legs: [] }
  if sheet.can_take(errand) { sheet.begin(errand) }
  sheet
}

// Errands end where the lift doesn't alter who is nearest, so no audit of a week would see this.
// The Regent room is four minutes along the corridor from the Admiral room. From the landing
// overhead it's four by the stairs, and three by the lift.
test "the lift changes who is nearest, and no other invention does" {
  invention = each(Invention.all)
  sheets = [maid_at(Room.admiral.spot()), maid_at(Room.rose.spot().landing())]
  bell = Bell { rung_at: 1, chore: :coal, cause: :whim(:regent) }
  expect next_match([bell], sheets, 1, [invention])?.offer.servant == Int(invention == :lift)
}
