import test_tabs { css, open_tab, role, wait }
import ./player { click_through, close_year }

with test_tabs

test "the keys set the fee, pause and close the year" {
  tab = open_tab("/")
  for key in ["]", "]", "[", "p", "n"] { tab.press(key) }
  expect tab.value("Fee") == "11" and tab.is_visible("Play") and tab.texts(css(".year")) == ["1891"]
}

test "a key that's held down closes one year" {
  tab = open_tab("/")
  tab.key_down("n")
  for _ in 0..3 { tab.key_repeat("n") }
  tab.key_up("n")
  expect tab.texts(css(".year")) == ["1891"]
}

test "the fee stops at the ends of its range" {
  tab = open_tab("/")
  tab.type("Fee", "6")
  tab.click("Lower the fee")
  tab.press("[")
  expect tab.value("Fee") == "5" and tab.is_disabled("Lower the fee")
}

test "no year passes behind the help" {
  tab = open_tab("/")
  tab.press("?")
  tab.press("n")
  tab.click("Back to the house")
  expect tab.texts(css(".year")) == ["1890"] and not tab.is_visible("Back to the house")
}

test "the bells can be rung with the sound on" {
  tab = open_tab("/")
  tab.click("Sound")
  tab.press("b")
  wait(300ms)
  expect tab.attribute(role(:button, "Sound"), "aria-pressed") == "true"
    and tab.count(css(".swinging")) >= 12
}

test "there's a warning before the year that loses the house" {
  tab = open_tab("/")
  tab.type("Fee", "60")
  for _ in 0..2 { close_year(tab) }
  expect tab.texts(css(".cash")) == ["−£891"]
  close_year(tab)
  expect tab.is_visible("The bank will foreclose")
  tab.click("Think again")
  expect tab.texts(css(".year")) == ["1892"]
}

test "the bank allows a debt of just £1,000, and the guests go home when it forecloses" {
  tab = open_tab("/")
  tab.type("Fee", "60")
  tab.click("Staff")
  for name in ["Ada", "Bess", "Clara", "Albert", "Dot", "Bert"] { tab.click("Dismiss {name}") }
  for _ in 0..5 { close_year(tab) }
  expect tab.texts(css(".year, .cash")) == ["1895", "−£1,000"] and tab.count(css("dialog")) == 0

  close_year(tab)
  expect tab.has_text(css("dialog"), "You would owe £1,350, and the bank allows £1,000.")
  click_through(tab, ["Lose the house", "Visitors' book"])
  expect tab.count(css("td", text: "Gone home")) == 12
}

test "the bank's warning counts what's on order" {
  tab = open_tab("/")
  tab.type("Fee", "60")
  click_through(tab, ["Buy Water taps", "Staff"])
  for _ in 0..5 { tab.click("Hire: Footman") }
  close_year(tab)
  expect tab.has_text(css("dialog"), "You would owe £1,095,")

  click_through(tab, ["Think again", "Inventions", "Send back Water taps"])
  close_year(tab)
  expect tab.texts(css(".year, .cash")) == ["1891", "−£585"] and tab.count(css("dialog")) == 0
}

test "a warning that was left open doesn't close a later year" {
  (tab, other) = (open_tab("/"), open_tab("/"))
  tab.type("Fee", "60")
  for _ in 0..3 { close_year(tab) }
  other.type("Fee", "10")
  close_year(other)
  tab.click("Lose the house")
  expect other.texts(css(".year")) == ["1893"]
}
