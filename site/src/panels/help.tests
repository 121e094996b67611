import test_tabs { css, open_tab, role, wait }

with test_tabs

test "the keys set the fee, pause and close the year" {
  tab = open_tab("/")
  for key in ["]", "]", "[", "p", "n"] { tab.press(key) }
  expect tab.value("Fee") == "11" and tab.is_visible("Play") and tab.texts(css(".year")) == ["1891"]
}

test "a key that's held down closes one year" {
  tab = open_tab("/")
  tab.key_down("n")
  for _ in 0..3 { tab.key_repeat("n") }
  tab.key_up("n")
  expect tab.texts(css(".year")) == ["1891"]
}

test "the fee stops at the ends of its range" {
  tab = open_tab("/")
  tab.type("Fee", "6")
  tab.click("Lower the fee")
  tab.press("[")
  expect tab.value("Fee") == "5" and tab.is_disabled("Lower the fee")
}

test "no year passes behind the help" {
  tab = open_tab("/")
  tab.press("?")
  tab.press("n")
  tab.click("Back to the house")
  expect tab.texts(css(".year")) == ["1890"] and not tab.is_visible("Back to the house")
}

test "the bells can be rung with the sound on" {
  tab = open_tab("/")
  tab.click("Sound")
  tab.press("b")
  wait(300ms)
  expect tab.attribute(role(:button, "Sound"), "aria-pressed") == "true"
    and tab.count(css(".swinging")) >= 12
}

test "the help explains shifts, hard years and hiring" {
  tab = open_tab("/")
  tab.press("?")
  expect tab.texts(css(".help li strong"))[4..] == ["Shifts.", "Hard years.", "Hiring."]
  expect tab.has_text(css(".help"), "Split is 6–11am, 3–8pm, for 80% pay.")
}

test "the help explains the brochure" {
  tab = open_tab("/")
  tab.press("?")
  for words in [
    "for £50 of upkeep",
    "twice its pence",
    "as often as they ever will, and pay half",
  ] {
    expect tab.has_text(css(".help"), words)
  }
}
