import json
import test_tabs { BrowserTab, css, open_tab, wait }
import ./player { click_through, close_year, open_game, read_save, write_save }
import ./rules/clock { minutes_a_day }
import ./rules/estate { Estate }
import ./rules/household { Household }
import ./rules/managers { modernized_until }
import ./rules/timesheet { Timesheet }

with test_tabs

// Nobody has rung for a while by this time on Monday, even in a late year.
const quiet_minute = 930

// The vacuum cleaner is still on order, and all that came before it is owned.
fn modern_house() -> Estate {
  var played = modernized_until(1913)
  played.order(:vacuum)
  expect played.ordered == [:vacuum] and played.owned.has(:telephones) and played.owned.has(:lift)
  played
}

fn open_timesheets(played: Estate, minute: Int) -> BrowserTab {
  tab = open_game(played)
  tab.click("Pause")
  tab.click("Timesheets")
  tab.type("Time of the week", "{minute}")
  tab
}

fn day_totals(tab: BrowserTab) -> List<Text> { tab.texts(css(".day-total")) }

fn own_errands(tab: BrowserTab) -> Int { tab.count(css(".errand[data-tip*='Your own bell']")) }

// What the page should print beside this servant's Monday.
fn monday_total(sheet: Timesheet) -> Text {
  if sheet.servant.is_off_on(:monday) { return "Day off" }
  worked = sheet.errands.filter(it => it.starts < minutes_a_day).sum(it => it.minutes())
  times = [worked, minutes_a_day - worked].map(it => "{it / 60}h {(it % 60).zero_pad(2)}m")
  "{times[0]} on errands, {times[1]} waiting"
}

test "the week on show is the planned one, and then the same with the player's bells added" {
  set_time_limit(120s)
  played = modern_house()
  tab = open_timesheets(played, 120)
  expect day_totals(tab) == played.run_week().sheets.map(sheet => monday_total(sheet))

  tab.click("Ring every bell at once")
  whims = Room.all.map(room => Bell { rung_at: 120, chore: :message, cause: :whim(room) })
  rerun = week.run(played.household.servants, played.bells() + whims, played.fitted())
  expect own_errands(tab) > 0
  expect day_totals(tab) == rerun.sheets.map(sheet => monday_total(sheet))
}

// Nobody goes up to ask. It's two minutes to the hall, three there, two in the lift, and one each
// to reach the room, deliver and come out.
test "the player's bell is answered by telephone and lift, and changes nothing before it" {
  set_time_limit(120s)
  tab = open_timesheets(modern_house(), quiet_minute)
  (errands, before) = (tab.count(css(".errand")), day_totals(tab))
  tab.click("Ring the Rose bell")
  expect tab.attribute(css(".errand[data-tip*='Your own bell']"), "data-tip")
    == "9:30 pm: Your own bell in the Rose room, {2 + 3 + 2 + 1 + 1 + 1} min"
  expect tab.count(css(".errand")) == errands + 1
  expect day_totals(tab).count(total => not before.has(total)) == 1
}

test "the player's bells are in neither the closed year nor the next" {
  var played = Estate()
  tab = open_timesheets(played, 120)
  tab.click("Ring every bell at once")
  expect own_errands(tab) > 0
  close_year(tab)
  played.close_year()
  expect json.decode<Estate>(read_save(tab)) == played
  expect own_errands(tab) == 0
}

test "the player's bells are forgotten when the week comes round again" {
  tab = open_timesheets(Estate(), quiet_minute)
  tab.click("Ring the Rose bell")
  expect own_errands(tab) == 1
  tab.type("Time of the week", "6719")
  tab.click("Bustle")
  wait(1s)
  expect tab.is_visible("Monday, minute by minute") and own_errands(tab) == 0
}

fn house_with_one_maid() -> Estate {
  var played = Estate()
  played.household = Household([:maid])
  played
}

test "the player's bell goes after a guest's that's rung in the same minute" {
  played = house_with_one_maid()
  first = played.bells().filter(bell => bell.chore != :laundry).min_by(bell => bell.rung_at)
  tab = open_timesheets(played, first?.rung_at else panic("nobody rings"))
  tab.click("Ring the Regent bell")
  expect tab.texts(css(".ringing-count")) == ["1 bell waiting."]
  expect tab.texts(css(".board .state"))[0] == "0 min"
}

test "the player's bells of one minute go in the order that they were pulled" {
  var played = house_with_one_maid()
  played.fee = 60
  tab = open_timesheets(played, 120)
  click_through(tab, ["Ring the Swift bell", "Ring the Rose bell", "Ring every bell at once"])

  // Ada is on each errand for between 24 and 34 minutes, so she has time for three.
  tab.press_in(css(".errand-list summary"), "enter")
  listed = tab.texts(css(".errand-list li"))
  expect listed.map(line => Room.all.first_where(room => line.contains(room.label)))
    == [:swift, :rose, :regent]
}

// It's 9:15 pm on Monday, and the player has rung every bell.
fn ring_at_night(tab: BrowserTab) {
  tab.type("Time of the week", "915")
  tab.click("Ring every bell at once")
}

fn ask_to_start_again(tab: BrowserTab) {
  tab.click("Aims")
  tab.click("Start again from 1890")
}

test "starting again in 1890 opens the week afresh, without the player's bells" {
  tab = open_tab("/")
  ring_at_night(tab)
  ask_to_start_again(tab)
  tab.click("Yes, start again")
  expect tab.texts(css(".time")) == ["Monday 6:55 am"] and tab.is_visible("3 bells waiting.")
  expect tab.texts(css(".swinging .plate")) == ["Peacock", "Damask", "Rose"]
  tab.type("Time of the week", "915")
  expect tab.count(css(".swinging")) == 0
}

test "deciding not to start again leaves the clock and the player's bells" {
  tab = open_tab("/")
  ring_at_night(tab)
  ask_to_start_again(tab)
  tab.click("Cancel")
  expect tab.texts(css(".time")) == ["Monday 9:15 pm"] and tab.is_visible("8 bells waiting.")
}

// The clock, the board, and all of Monday's errands.
fn week_on_show(tab: BrowserTab) -> List<Text> {
  tab.texts(css(".time, .board .state, .ringing-count, .day-total"))
}

// Two tabs of one browser, each paused on its timesheets.
fn open_two_tabs() -> (BrowserTab, BrowserTab) {
  (tab, other) = (open_tab("/"), open_tab("/"))
  for watched in [tab, other] { click_through(watched, ["Pause", "Timesheets"]) }
  (tab, other)
}

fn start_again(tab: BrowserTab) {
  ask_to_start_again(tab)
  tab.click("Yes, start again")
}

type GameEnd = started_again | started_again_elsewhere | save_spoiled | save_erased

test "however a game ends, the next one's week is that of a first visit" {
  set_time_limit(240s)
  (tab, other) = open_two_tabs()
  first_visit = week_on_show(tab)
  played: List<Text> = each(
    ["Raise the fee", "Lower the fee"],
    ["Buy Water taps"],
    ["Close the year"],
    ["Aims", "Start again from 1890", "Yes, start again"],
  )

  click_through(tab, played)
  ring_at_night(tab)
  expect own_errands(tab) > 0
  match each(GameEnd.all) {
    :started_again => start_again(tab)
    :started_again_elsewhere => start_again(other)
    :save_spoiled => {
      write_save(tab, "spoiled")
      open_tab("/").click("Lower the fee")
    }
    :save_erased => write_save(tab, none)
  }

  expect week_on_show(tab) == first_visit and own_errands(tab) == 0
}

test "a change of plan in either tab leaves the clock and the player's bells" {
  set_time_limit(120s)
  (tab, other) = open_two_tabs()
  ring_at_night(tab)

  // A page that's open goes on with its game even if the save is spoiled, and saves it again.
  if each(false, true) {
    write_save(tab, "spoiled")
    tab.click("Lower the fee")
  }

  each(tab, other).click("Raise the fee")
  expect tab.texts(css(".time")) == ["Monday 9:15 pm"] and tab.is_visible("8 bells waiting.")
}
