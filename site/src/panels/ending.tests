import test_tabs { css, open_tab }
import ../player { click_through, close_year, open_game }
import ../rules/accounts { Year }
import ../rules/aims { Aim }
import ../rules/comforts { Comfort }
import ../rules/estate { Estate, idle_year, shuttered, with_cash, with_reputation, with_years }
import ../rules/managers { modernized_until }

with test_tabs

test "the fortieth year ends the game, with a reckoning of the hours" {
  set_time_limit(120s)
  var played = modernized_until(1929)
  played.fee = 25
  tab = open_game(played)
  expect tab.is_visible("Year 40 of 40")
  close_year(tab)
  played.close_year()

  // Forty weeks of minutes are two thirds as many hours.
  var saved = 0, added = 0, courtesies = 0
  for year in played.years {
    saved += year.hours.by_hand - year.hours.old_errands
    added += year.hours.more_often
      + year.hours.more_laundry
      + year.hours.new_comforts
      + year.hours.machines
    courtesies += year.hours.courtesies
  }

  figures = [saved * 2 / 3, added * 2 / 3, added * 2 / 3 - saved * 2 / 3, courtesies * 2 / 3]
  expect tab.texts(css(".ending dd")) == figures.map(figure => figure.with_commas())
  expect tab.is_visible("Hours more than if nothing had changed") and tab.is_visible("1890 to 1929")
  expect tab.texts(css(".met h3")) == ["A great name"] and tab.is_visible("Famous for comfort")
  expect tab.is_visible(
    "{91 + played.years[39].notices.left.size} servants left of their own accord."
  )
  expect tab.count(css(".column")) == 40 and tab.count(css(".lodger")) == 0
  expect tab.count("Close the year") == 0 and tab.is_visible("No bell is waiting.")
}

// An empty house in 1929, which will end with just these aims met. A last year without guests takes
// a reputation of 100 down to 90.
fn about_to_meet(met: [Aim]) -> Estate {
  years =
    List.filled_by(39, index => Year { ..idle_year(1890 + index), had_short_week: met.has(:rest) })

  played = with_cash(with_years(shuttered(0), years), if met.has(:fortune) { 40_000 } else { 4000 })
  with_reputation(played, if met.has(:renown) { 100 } else { 70 })
}

test "the verdict after forty years goes by which aims were met" {
  (met, verdict): (List<Aim>, Str) = each(
    ([], "You kept the roof on"),
    ([:fortune], "Rich, and not much missed"),
    ([:renown], "Famous for comfort"),
    ([:rest], "Fondly remembered below stairs"),
    ([:fortune, :renown], "A house to be proud of"),
    ([:fortune, :rest], "A house to be proud of"),
    ([:renown, :rest], "A house to be proud of"),
    ([:fortune, :renown, :rest], "The finest house in England"),
  )

  tab = open_game(about_to_meet(met))
  close_year(tab)
  expect tab.texts(css(".met h3")) == met.map(aim => copy aim.label)
  expect tab.texts(css(".ending h2")) == [verdict]
}

test "a lost house can be started again, after a question" {
  tab = open_tab("/")
  tab.type("Fee", "60")
  for _ in 0..3 { close_year(tab) }
  tab.click("Lose the house")
  expect tab.is_visible("The bank takes the house") and tab.is_visible("1890 to 1892")
  expect tab.texts(css(".ending dd")) == ["0", "0", "0"]
  expect tab.is_visible("Nobody left of their own accord.")
  tab.press("n")
  expect not tab.is_visible("The bank will foreclose")
  click_through(tab, ["Start again", "Cancel"])
  expect tab.is_visible("The bank takes the house")
  click_through(tab, ["Start again", "Yes, start again"])
  expect tab.is_visible("Year 1 of 40") and tab.texts(css(".cash")) == ["£600"]
}

// A year of boots and lapdogs, and then nobody comes until the bank forecloses.
test "the reckoning gives the courtesies apart from the inventions" {
  var played = Estate()
  for courtesy in [Comfort.boots, :lapdogs] { played.set_offered(courtesy, true) }
  played.close_year()
  minutes = played.years[0].hours.courtesies
  played.fee = 60
  while not played.is_over() { played.close_year() }

  tab = open_game(played)
  expect tab.texts(css(".ending dt"))[2..] == ["Hours really saved", "Hours spent on courtesies"]
  expect tab.texts(css(".ending dd")) == ["0", "0", "0", "{minutes * 2 / 3}"]
}
