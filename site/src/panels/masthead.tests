import json
import random
import test_tabs { BrowserTab, css, open_tab, role, wait }
import ../player {
  click_through, close_year, open_game, open_page, open_phone, read_save, write_save,
}
import ../rules/estate { Estate }
import ../rules/managers { modernized_until }

with test_tabs

const notice = "Your saved game couldn't be read, so a new one has begun."

fn alerts(tab: BrowserTab) -> List<Text> { tab.texts(role(:alert)) }

test "a lost game is announced until the new one is changed, and its text is kept" {
  tab = open_tab("/")
  close_year(tab)
  forged = read_save(tab).replace("1125", "99999")
  write_save(tab, forged)
  for _ in 0..2 {
    tab.reload()
    expect tab.texts(css(".year, .cash")) == ["1890", "£600"] and alerts(tab) == [notice]
  }

  tab.click("Raise the fee")
  expect alerts(tab).is_empty() and tab.stored(:local, "estate.unread") == forged
  tab.reload()
  expect alerts(tab).is_empty() and tab.value("Fee") == "11"
}

test "a first visit and a sound save have no notice" {
  tab = open_tab("/")
  expect alerts(tab).is_empty()
  close_year(tab)
  tab.reload()
  expect alerts(tab).is_empty() and tab.texts(css(".year")) == ["1891"]
}

test "watching the new game doesn't take the notice away" {
  tab = open_page(each("", "spoiled", "null", `{"fee":10}`))
  click_through(tab, [
    "Pause",
    "Ring every bell at once",
    "Aims",
    "Start again from 1890",
    "Cancel",
  ])
  wait(10m)
  expect alerts(tab) == [notice]
}

test "any change takes the notice away in every tab, and undoing it doesn't bring it back" {
  set_time_limit(120s)
  tab = open_page("spoiled")
  other = open_tab("/")
  expect alerts(other) == [notice]
  steps: List<Text> = each(
    ["Raise the fee", "Lower the fee"],
    ["Buy Water taps", "Send back Water taps"],
    ["Courtesies", "Offer fresh flowers"],
    ["Staff", "Dismiss Ada"],
    ["Close the year"],
    ["Aims", "Start again from 1890", "Yes, start again"],
  )

  click_through(tab, steps)
  expect alerts(tab).is_empty() and alerts(other).is_empty()
  expect tab.stored(:local, "estate.unread") == "spoiled"
}

test "a change takes the notice away even if there's no room to save it" {
  tab = open_page("spoiled")
  tab.set_storage_full(true)
  tab.click("Raise the fee")
  expect not tab.is_visible(notice) and read_save(tab) == "spoiled"
}

test "there's no notice while the game on show goes on" {
  tab = open_tab("/")
  close_year(tab)
  write_save(tab, "spoiled")
  expect alerts(tab).is_empty() and tab.texts(css(".year")) == ["1891"]
}

test "the notice is in the window, however small that is and wherever it's scrolled to" {
  set_time_limit(120s)
  (width, height) = each((1280, 720), (390, 800), (320, 568))
  tab = open_page("spoiled")
  tab.resize(width, height)
  for step in ["Pause", css(".hours-link")] {
    tab.click(step)
    box = tab.bounding_box(role(:alert))
    expect box.x >= 0.0 and box.x + box.width <= F64(width)
    expect box.y >= 0.0 and box.y + box.height <= F64(height)
  }

  expect tab.bounding_box(css(".stage")).y < 0.0
}

fn year_and_cash(tab: BrowserTab) -> List<Text> { tab.texts(css(".year, .cash")) }

test "a double click closes one year, and leaves its warning to be read" {
  tab = open_tab("/")
  click_through(tab, ["Staff", "Dismiss Ada", "Lower the fee"])
  tab.double_click("Close the year")
  expect year_and_cash(tab) == ["1891", "£1,027"]
  expect tab.texts(css(".staff-warning p")) == ["Bess, Clara and Albert will leave."]
  close_year(tab)
  expect year_and_cash(tab) == ["1892", "£1,435"] and tab.texts(css(".name")) == ["Dot", "Bert"]
}

test "a double tap closes one year" {
  tab = open_phone()
  for _ in 0..2 { tab.tap("Close the year") }
  expect year_and_cash(tab) == ["1891", "£1,125"]
}

test "each press of a key closes a year, with no pause between them" {
  tab = open_tab("/")
  key = each("n", "enter", "space")
  for _ in 0..2 { tab.press_in("Close the year", key) }
  expect year_and_cash(tab) == ["1892", "£1,629"]
}

// A gesture is a press, and then another after each of these gaps. A second's pause follows it.
// It has to close one year, as a single press would, and ask nothing.
fn expect_one_year(tab: BrowserTab, edit played: Estate, is_touch: Bool, gaps_ms: [Int]) {
  for gap in [0] + gaps_ms {
    wait(Duration.from_ms(gap))
    if is_touch { tab.tap(css(".close-year")) } else { tab.click(css(".close-year")) }
  }

  wait(1s)
  played.close_year()
  expect tab.texts(css(".year")) == ["{played.year()}"] and tab.count(css("dialog")) == 0
  expect read_save(tab) == json.encode(played)
}

test "each gesture closes just one year, whatever its rhythm" {
  set_time_limit(120s)
  var rng = random.new(each(1, 2, 3)), played = Estate()
  tab = open_game(played)
  tab.click("Pause")
  for _ in 0..6 {
    gaps_ms = List.filled_by(rng.below(5), _ => rng.below(900))
    expect_one_year(tab, edit played, rng.below(2) == 0, gaps_ms)
  }
}

test "the rest of a gesture doesn't ask about losing the house, or starting again" {
  set_time_limit(120s)
  var nearly_lost = Estate()
  nearly_lost.fee = 60
  nearly_lost.close_year()
  var played = if each(false, true) { modernized_until(1929) } else { nearly_lost }
  expect_one_year(open_game(played), edit played, each(false, true), [150])
}
