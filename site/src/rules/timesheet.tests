import ./bells { Bell }
import ./chores { Chore }

const ada = Servant { name: "Ada", role: :maid, day_off: :tuesday }

fn errand(chore: Chore, starts: Int, ends: Int) -> Errand {
  bell = Bell { rung_at: starts, chore, cause: :whim(:rose) }
  Errand { bell, starts, ends, from: house.cellar, to: house.kitchen, legs: [] }
}

fn idle_until(minute: Int) -> Timesheet {
  var sheet = Timesheet(ada)
  for now in 0..minute { sheet.pass(now) }
  sheet
}

test "a week with no bells is six days of waiting" {
  expect idle_until(clock.minutes_a_week).waited == 6 * 16 * 60
}

test "the minutes of an errand aren't counted as waiting" {
  var sheet = idle_until(10)
  coal = errand(:coal, 10, 40)
  if sheet.can_take(coal) { sheet.begin(coal) }
  for now in 10..50 { sheet.pass(now) }
  expect sheet.waited == 20 and sheet.spot == house.kitchen
  expect sheet.percent_busy() == 60
  expect sheet.latest_errand(9) is none and sheet.latest_errand(10) == coal
}

test "an errand has to be over before the day off begins" {
  expect idle_until(930).can_take(errand(:coal, 930, 960))
  expect not idle_until(930).can_take(errand(:coal, 930, 961))
  expect not idle_until(960).can_take(errand(:coal, 960, 970))
}

test "a housemaid doesn't mend machines" {
  expect not idle_until(0).can_take(errand(:repair, 0, 30))
}
