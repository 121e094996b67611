import test_tabs { css, open_tab }

with test_tabs

test "the help explains shifts, hard years and hiring" {
  tab = open_tab("/")
  tab.press("?")
  expect tab.texts(css(".help li strong"))[4..] == ["Shifts.", "Hard years.", "Hiring."]
  expect tab.has_text(css(".help"), "Split is 6–11am, 3–8pm, for 80% pay.")
}

test "the help explains the brochure" {
  tab = open_tab("/")
  tab.press("?")
  for words in [
    "for £50 of upkeep",
    "twice its pence",
    "as often as they ever will, and pay half",
  ] {
    expect tab.has_text(css(".help"), words)
  }
}
