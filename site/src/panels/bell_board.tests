import test_tabs { css, open_tab }
import ../player { click_through }

with test_tabs

// Nobody has rung for an hour by this time on Monday, so all six servants are free.
const quiet_minute = "915"

test "a pulled bell is taken up at once when someone is free" {
  tab = open_tab("/")
  tab.type("Time of the week", quiet_minute)
  expect tab.count(css(".swinging")) == 0 and tab.is_visible("No bell is waiting.")
  tab.click("Ring the Rose bell")
  expect tab.texts(css(".swinging .plate")) == ["Rose"]
  expect tab.count(css(".bubble.answered")) == 1 and tab.is_visible("No bell is waiting.")
}

test "when every bell rings, the three maids and the footman each take one" {
  tab = open_tab("/")
  tab.type("Time of the week", quiet_minute)
  tab.click("Ring every bell at once")
  tab.click("Ring every bell at once")
  states = tab.texts(css(".swinging .state"))
  expect states.sorted() == List<Text>.filled(8, "0 min") + ["Ada", "Albert", "Bess", "Clara"]
  expect tab.is_visible("8 bells waiting.") and tab.count(css(".cross")) == 0

  tab.type("Time of the week", "921")
  expect tab.count(css(".state", text: "6 min")) == 8 and tab.count(css(".cross")) == 8
}

test "a room with two bells shows the one that has waited longest" {
  tab = open_tab("/")
  tab.type("Time of the week", "58")
  waits = tab.texts(css(".state"))
  expect waits[2] == "18 min"
  tab.click("Ring the Damask bell")
  expect tab.texts(css(".state")) == waits and tab.is_visible("6 bells waiting.")
}

// Monday's six loads have all come down by noon.
test "the laundry's bell counts the loads that are waiting" {
  tab = open_tab("/")
  tab.click("Staff")
  tab.click("Dismiss Dot")
  tab.type("Time of the week", "360")
  expect tab.texts(css(".state"))[12] == "6 to do"
}

// With no men on the staff, nobody comes when Lady Ashgrove tries the dog's walk at 11:25 on
// Monday.
test "a guest isn't cross when a treat that they've never had doesn't come" {
  tab = open_tab("/")
  click_through(tab, [
    "Staff",
    "Dismiss Albert",
    "Dismiss Bert",
    "Courtesies",
    "Offer lapdogs walked",
  ])
  tab.type("Time of the week", "355")
  expect tab.texts(css(".state"))[0] == "30 min"
  expect tab.attribute(css(".lodger[data-tip*=Regent]"), "class") == "lodger"
}
