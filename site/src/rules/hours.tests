import ./bells { Cause }
import ./chores { Chore }
import ./inventions { Invention }
import ./staff { Role, Servant }
import ./week

fn hours_for(role: Role, chore: Chore, cause: Cause, fitted: [Invention]) -> Hours {
  servant = Servant { name: "", role, day_off: :sunday }
  tally(week.run([servant], [Bell { rung_at: 0, chore, cause }], fitted).sheets)
}

test "nothing is saved in a house with no inventions" {
  hours = hours_for(:maid, :bath, :habit(:swift, :weekly_bath), [])
  expect hours == Hours { old_errands: 105, by_hand: 105, waiting: 5760 - 105 }
}

test "a boiler saves eighty minutes on the weekly bath" {
  hours = hours_for(:maid, :bath, :habit(:swift, :weekly_bath), [:boiler])
  expect hours.saved() == 80 and hours.spared() == 80
}

test "a bath that nobody took before is work added, and not time saved" {
  hours = hours_for(:maid, :bath, :habit(:swift, :daily_bath), [:boiler])
  expect hours.more_often == 25 and hours.saved() == 0 and hours.spared() == -25
}

test "towels, trays and repairs each have their own column" {
  expect hours_for(:laundress, :laundry, :habit(:swift, :daily_bath), []).more_laundry == 80
  expect hours_for(:laundress, :laundry, :treat(:swift, :fresh_sheets), []).more_laundry == 80
  expect hours_for(:laundress, :laundry, :habit(:swift, :clean_linen), []).old_errands == 80
  expect hours_for(:maid, :tray, :treat(:swift, :afternoon_tea), [:dumbwaiter]).new_comforts == 28
  expect hours_for(:odd_man, :repair, :machine(:boiler), [:boiler]).machines == 53
}

test "every errand for a courtesy is in their own band, and isn't new work" {
  (role, courtesy) = each(
    (Role.maid, Comfort.flowers),
    (Role.odd_man, Comfort.boots),
    (Role.footman, Comfort.newspaper),
    (Role.footman, Comfort.lapdogs),
  )
  cause = each(Cause.habit(:swift, courtesy), Cause.treat(:swift, courtesy))
  hours = hours_for(role, courtesy.chore, cause, [:lift])
  expect hours.courtesies > 0 and hours.added() == 0 and hours.spared() == 0
  expect hours == Hours { courtesies: hours.courtesies, waiting: 5760 - hours.courtesies }
}

// From the servants' hall, a message for the Swift room takes 11 + 1 + 8 + 3 + 8 + 1 + 2 minutes.
test "a message that isn't the newspaper is still a new comfort" {
  cause = each(Cause.habit(:swift, :small_errands), Cause.whim(:swift))
  expect hours_for(:maid, :message, cause, []) == Hours { new_comforts: 34, waiting: 5760 - 34 }
}
