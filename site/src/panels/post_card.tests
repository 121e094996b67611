import json
import test_tabs { css, open_tab }
import ../player { close_year, open_game, write_save }
import ../rules/estate { Estate }
import ../rules/managers { modernized_until }

with test_tabs

test "a guest writes about a new habit, and the news names what's new" {
  tab = open_tab("/")
  expect tab.texts(css(".news")) == ["Aunt Honoria has left you the house, its staff and £600."]
  tab.click("Buy Water taps")
  close_year(tab)
  expect tab.has_text(css(".letter"), "slovenly not to wash before dinner")
  close_year(tab)
  expect tab.has_text(css(".news"), "Mrs Tremlett takes over the Lilac room")
  close_year(tab)
  expect tab.has_text(css(".news"), "New in the catalog: hot-water boiler.")
}

test "the post says when nobody came, and when you're overdrawn" {
  tab = open_tab("/")
  tab.type("Fee", "60")
  close_year(tab)
  expect tab.has_text(css(".letter"), "Nobody came.")
  expect tab.texts(css(".news")) == ["You're overdrawn. The bank forecloses beyond £1,000."]
}

test "a guest grumbles when many bells are late" {
  tab = open_tab("/")
  close_year(tab)
  expect tab.texts(css(".letter :is(q, cite)"))
    == ["My egg and I both went cold waiting.", "— Miss Fanshawe"]
}

test "a full attic earns praise, and four stars" {
  tab = open_tab("/")
  tab.click("Staff")
  for _ in 0..14 { tab.click("Hire: Housemaid") }
  expect tab.texts(css(".role .terms")) == List.filled(4, "No beds left")

  close_year(tab)
  expect tab.texts(css(".letter :is(q, cite)"))
    == ["One has only to touch the bell. I touch it constantly.", "— Lady Ashgrove"]
  expect tab.texts(css(".reputation")) == ["★★★★☆"]
  expect (tab.attribute(css(".reputation span"), "data-tip") else "").starts_with("84 out of 100")
}

test "a guest is outraged when many bells are missed" {
  tab = open_tab("/")
  tab.click("Staff")
  tab.click("Dismiss Dot")
  close_year(tab)
  expect tab.has_text(css(".letter"), "I rang until the cord came away in my hand.")
}

// After a bad year the Rose room's guest thinks the least of the house, and won't pay ten
// shillings.
test "a guest who stayed away doesn't write about the service" {
  tab = open_tab("/")
  tab.click("Staff")
  for name in ["Dot", "Ada"] { tab.click("Dismiss {name}") }
  close_year(tab)
  expect tab.texts(css(".letter cite")) == ["— Miss Fanshawe"]
  expect tab.count(css(".purse.away[data-tip^='Miss Fanshawe']")) == 1
  close_year(tab)
  expect tab.has_text(css(".letter"), "Is the bell connected to anything?")
  expect tab.texts(css(".letter cite")) != ["— Miss Fanshawe"]
}

test "a game that was saved without its visitors goes on, and misses just one letter" {
  var played = Estate()
  played.close_year()
  visitors = `,"visitors":` + json.encode(played.years[0].visitors)
  tab = open_tab("/")
  expect tab.has_text(css(".post"), "Spend it")
  write_save(tab, json.encode(played).replace(visitors, ""))
  expect tab.texts(css(".year")) == ["1891"] and tab.texts(css(".post p")).is_empty()
  close_year(tab)
  expect tab.count(css(".letter")) == 1
}

test "in a year with much news, the letter is whole and the rest of the desk can be used" {
  set_time_limit(120s)
  tab = open_game(modernized_until(1919))
  expect tab.has_text(css(".news"), "5 servants have left. 4 servants gave notice.")
  for (width, height) in [(1440, 900), (1366, 650), (1024, 560), (390, 800), (320, 700)] {
    tab.resize(width, height)
    for (part, whole) in [(".news", ".post"), (".letter", ".post"), (".outlook", ".desk")] {
      (inner, outer) = (tab.bounding_box(css(part)), tab.bounding_box(css(whole)))
      expect outer.y <= inner.y and inner.y + inner.height <= outer.y + outer.height
    }

    expect tab.bounding_box(css(".drawer")).height >= 112.0
  }
}
