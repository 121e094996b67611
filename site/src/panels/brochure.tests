import json
import random
import test_tabs { BrowserTab, css, open_tab }
import ../player {
  click_through, close_year, open_game, open_page, read_save, save_before_shifts, sum_under, sums,
  write_save,
}
import ../rules/comforts { Comfort }
import ../rules/estate { Estate }
import ../rules/guests { Guest }
import ../rules/house { Room }
import ../rules/managers { modernized_until }
import ../rules/shifts { Shift }

with test_tabs

fn play(steps: [Str]) -> BrowserTab {
  tab = open_tab("/")
  click_through(tab, steps)
  tab
}

fn boast(comfort: Str) -> Text { "Put {comfort} in the brochure" }

fn terms_of(tab: BrowserTab, comfort: Str) -> Text {
  id = tab.attribute(boast(comfort), "aria-describedby") else ""
  [terms] = tab.texts(css("[id='{id}']")) else panic("just one element should have that id")
  terms
}

fn rooms_let(tab: BrowserTab) -> Text { tab.texts(css(".rooms-let"))[0] }

// A column of the visitors' book, from Regent to Swift.
fn visitors(tab: BrowserTab, column: Int) -> List<Text> {
  tab.click("Visitors' book")
  tab.texts(css("tbody td:nth-child({column})"))
}

fn will_pay(tab: BrowserTab) -> Text { visitors(tab, 4).join(" ") }

fn bells(tab: BrowserTab) -> Text { visitors(tab, 6).join(" ") }

fn next_year_at_ten(tab: BrowserTab) {
  close_year(tab)
  tab.type("Fee", "10")
}

// The outlook has to name it, and no other entry in the open drawer may be ticked.
fn expect_brochure(tab: BrowserTab, comfort: Str) {
  expect tab.texts(css(".brochure")) == ["Brochure: {comfort}, for £50 of the upkeep."]
  expect tab.is_checked(boast(comfort)) and tab.count(css(".boast :checked")) == 1
}

fn expect_no_brochure(tab: BrowserTab) { expect tab.count(css(".brochure, .boast :checked")) == 0 }

fn lapdogs_at_thirteen() -> BrowserTab {
  tab = play(["Courtesies", "Offer lapdogs walked"])
  tab.type("Fee", "13")
  tab
}

test "a brochure fills the house, survives a reload, and can be given up" {
  tab = lapdogs_at_thirteen()
  expect rooms_let(tab) == "8 of 12 rooms let"
  tab.click(boast("lapdogs walked"))
  for _ in 0..2 {
    expect_brochure(tab, "lapdogs walked")
    expect rooms_let(tab) == "12 of 12 rooms let"
    expect will_pay(tab) == "17s 16s 16s 17s 15s 15s 14s 15s 14s 13s 13s 14s"
    expect sum_under(tab, "Upkeep") == "−£770" and sum_under(tab, "Profit") == "£979"
    expect tab.texts(css(".answers span")) == ["307 prompt", "198 late", "11 missed"]
    tab.reload()
    tab.click("Courtesies")
  }

  tab.click(boast("lapdogs walked"))
  expect_no_brochure(tab)
  expect rooms_let(tab) == "8 of 12 rooms let" and sum_under(tab, "Upkeep") == "−£580"
}

test "the next year, the guests ring in full and pay half, even with another brochure" {
  tab = lapdogs_at_thirteen()
  tab.click(boast("lapdogs walked"))
  next_year_at_ten(tab)
  expect_no_brochure(tab)
  expect tab.texts(css(".cash")) == ["£1,579"] and sum_under(tab, "Upkeep") == "−£730"
  expect bells(tab) == "50 50 50 50 50 50 50 50 50 50 50 50"
  settled = "14s 13s 13s 14s 13s 12s 12s 13s 12s 11s 11s 11s"
  expect will_pay(tab) == settled
  tab.click(boast("lapdogs walked"))
  expect will_pay(tab) == settled and sum_under(tab, "Upkeep") == "−£780"
}

test "without a brochure, the same year leaves only the start of a habit" {
  tab = play(["Courtesies", "Offer lapdogs walked", "Close the year"])
  expect bells(tab) == "46 46 46 46 46 46 46 46 46 46 46 46"
}

test "a brochure settles nothing in those who stayed away, or in a newcomer" {
  tab = play(["Courtesies", "Offer fresh flowers", "Close the year", boast("fresh flowers")])
  tab.type("Fee", "13")
  expect visitors(tab, 5) == List<Text>.filled(9, "Staying") + List<Text>.filled(3, "Too dear")
  expect sum_under(tab, "Profit") == "£517"
  next_year_at_ten(tab)
  expect tab.texts(css(".cash")) == ["£1,642"]
  expect bells(tab) == "47 47 47 47 47 47 47 43 47 45 45 45"
}

test "a daily bath in the brochure brings all its baths and towels the next year" {
  tab = play(["Buy Water taps"])
  for _ in 0..4 { close_year(tab) }
  tab.click("Buy Hot-water boiler")
  expect visitors(tab, 4)[0] == "18s"
  tab.click(boast("a daily bath"))
  expect visitors(tab, 4)[0] == "21s"
  close_year(tab)
  expect tab.texts(css(".year, .cash")) == ["1895", "£363"] and visitors(tab, 6)[0] == "59"
  expect tab.texts(css(".answers span")) == ["326 prompt", "344 late", "16 missed"]

  saved = json.decode<Estate>(read_save(tab))
  regents = saved.bells().filter(bell => bell.is_expected_by(:regent))
  expect regents.count(bell => bell.chore == :bath and bell.cause is :habit(_, :daily_bath)) == 6
  expect regents.count(bell => bell.chore == :laundry) == 6
}

test "a brochure adds nothing but its cost if no shift can provide its comfort" {
  tab = play(["Courtesies", "Offer fresh flowers", "Close the year", "Staff"])
  tab.type("Fee", "13")
  for maid in ["Ada", "Bess", "Clara"] { tab.type("{maid}'s shift", "Late, 2pm–10pm") }
  expect rooms_let(tab) == "2 of 12 rooms let" and sum_under(tab, "Upkeep") == "−£380"
  click_through(tab, ["Courtesies", boast("fresh flowers")])
  expect rooms_let(tab) == "2 of 12 rooms let" and sum_under(tab, "Upkeep") == "−£430"
}

test "a brochure is paid for even if nobody comes" {
  tab = play(["Courtesies", "Offer fresh flowers"])
  tab.type("Fee", "60")
  expect rooms_let(tab) == "0 of 12 rooms let" and sum_under(tab, "Upkeep") == "−£300"
  tab.click(boast("fresh flowers"))
  expect sums(tab) == ["Fees £0", "Wages −£435", "Upkeep −£350", "Loss −£785"]
  close_year(tab)
  expect tab.texts(css(".cash")) == ["−£185"]
}

test "one comfort replaces another, and goes out of the brochure for good when it's taken away" {
  tab = play(["Courtesies", "Offer polished boots"])
  for _ in 0..2 { close_year(tab) }
  click_through(tab, ["Inventions", "Buy Water taps", "Buy Dumbwaiter"])
  expect sum_under(tab, "Upkeep") == "−£768"
  click_through(tab, ["Courtesies", boast("polished boots")])
  expect_brochure(tab, "polished boots")
  click_through(tab, ["Inventions", boast("afternoon tea"), "Courtesies"])
  expect not tab.is_checked(boast("polished boots"))
  tab.click("Inventions")
  expect_brochure(tab, "afternoon tea")
  expect sum_under(tab, "Upkeep") == "−£818"

  tab.click("Send back Water taps")
  expect_brochure(tab, "afternoon tea")
  expect sum_under(tab, "Upkeep") == "−£808"
  tab.click("Send back Dumbwaiter")
  expect_no_brochure(tab)
  expect sum_under(tab, "Upkeep") == "−£740"
  tab.click("Buy Dumbwaiter")
  expect_no_brochure(tab)

  click_through(tab, ["Courtesies", boast("polished boots")])
  expect_brochure(tab, "polished boots")
  for _ in 0..2 { tab.click("Offer polished boots") }
  expect tab.is_checked("Offer polished boots")
  expect_no_brochure(tab)
}

test "the choice is beside just the comforts that are on offer" {
  tab = open_tab("/")
  expect tab.count(css(".boast")) == 0
  click_through(tab, ["Buy Water taps", "Close the year"])
  expect tab.texts(css(".invention.fitted .boast label")) == [boast("a wash before dinner")]
  click_through(tab, ["Courtesies", "Offer lapdogs walked"])
  expect tab.texts(css(".boast label")) == [boast("lapdogs walked")]
}

test "the terms are given before the choice is made" {
  tab = play(["Courtesies", "Offer lapdogs walked"])
  expect terms_of(tab, "lapdogs walked")
    == "For £50, it adds 44 pence this year, not 22, for each guest whose habit isn't settled. Then it's settled for all who stay and have had it, so they'll ring for it in full and pay half."
}

test "the keyboard puts a comfort in the brochure and takes it out, and keeps its place" {
  tab = open_tab("/")
  tab.focus("Buy Water taps")
  for key in ["enter", "tab", "space"] { tab.press(key) }
  expect_brochure(tab, "a wash before dinner")
  tab.press("space")
  expect_no_brochure(tab)
  expect tab.is_focused(boast("a wash before dinner"))
}

test "the brochure can be chosen on a phone" {
  tab = open_page(size: (each(320, 390), 700), is_touch: true)
  for step in ["Buy Water taps", boast("a wash before dinner")] { tab.tap(step) }
  expect_brochure(tab, "a wash before dinner")
  expect tab.bounding_box(css(".boast label")).height >= 24.0
  for part in ["html", ".drawer", ".outlook"] { expect not tab.overflows_horizontally(css(part)) }
}

test "two tabs share one brochure" {
  tab = play(["Courtesies", "Offer fresh flowers", "Offer polished boots", boast("fresh flowers")])
  other = play(["Courtesies", boast("polished boots")])
  expect_brochure(tab, "polished boots")
  tab.click("Offer fresh flowers")
  expect_brochure(other, "polished boots")
  close_year(tab)
  expect_no_brochure(other)
}

test "an older save opens with no brochure" {
  tab = open_page(save_before_shifts)
  tab.click("Courtesies")
  expect tab.texts(css(".year")) == ["1893"] and tab.count(css(".boast")) == 2
  expect_no_brochure(tab)
}

fn set_shifts(tab: BrowserTab, names: [Str], shift: Str, back_to: Str) {
  tab.click("Staff")
  for name in names { tab.type("{name}'s shift", shift) }
  tab.click(back_to)
}

const empty_terms = "For £50, it adds nothing this year, as the staff can't provide it. It still settles the habit of all who stay and have had it, so they'll ring for it in full and pay half."

test "a courtesy's terms promise nothing while no shift can provide it, ticked or not" {
  tab = play(["Courtesies", "Offer fresh flowers"])
  set_shifts(tab, ["Ada", "Bess", "Clara"], "Late, 2pm–10pm", "Courtesies")
  expect terms_of(tab, "fresh flowers") == empty_terms and sum_under(tab, "Profit") == "£609"
  tab.click(boast("fresh flowers"))
  expect terms_of(tab, "fresh flowers") == empty_terms and sum_under(tab, "Profit") == "£559"
  set_shifts(tab, ["Clara"], "All day, 6am–10pm", "Courtesies")
  expect terms_of(tab, "fresh flowers").starts_with("For £50, it adds 24 pence this year")
}

test "an invention's terms promise nothing while no shift can provide its comfort" {
  tab = play(["Buy Water taps"])
  set_shifts(tab, ["Ada", "Bess", "Clara", "Bert"], "Early, 6am–2pm", "Inventions")
  expect terms_of(tab, "a wash before dinner") == empty_terms
  set_shifts(tab, ["Ada"], "All day, 6am–10pm", "Inventions")
  expect terms_of(tab, "a wash before dinner").starts_with("For £50, it adds 20 pence this year")
}

// Newcomers have no settled habits, so the terms' pence are for each of them.
fn does_boast_pay(take played: Estate, comfort: Comfort) -> Bool {
  newcomers = Room.all.map(room => Guest("A newcomer", room, 70))
  played.set_brochure(none)
  without = newcomers.sum(guest => played.most_paid_by(guest))
  played.set_brochure(comfort)
  newcomers.sum(guest => played.most_paid_by(guest)) > without
}

test "every comfort's terms name pence exactly when boasting of it would bring some in" {
  set_time_limit(120s)
  var rng = random.new(1), everything = modernized_until(1928), answers = Set<Bool>()
  for courtesy in comforts.courtesies { everything.set_offered(courtesy, true) }
  tab = open_game(everything)
  for _ in 0..8 {
    var played = everything
    for servant in everything.household.servants {
      played.household.set_shift(servant.name, Shift.all[rng.below(Shift.all.size)])
      if rng.below(3) > 0 { played.household.dismiss(servant.name) }
    }

    offered = played.on_offer()
    played.set_brochure(offered[rng.below(offered.size)])
    write_save(tab, json.encode(played))
    for comfort in offered {
      tab.click(if comfort.origin == :courtesy { "Courtesies" } else { "Inventions" })
      terms = terms_of(tab, comfort.label.lower_ascii())
      pays = does_boast_pay(played, comfort)
      expect terms.contains("pence") == pays and terms.contains("adds nothing") != pays
      expect terms.contains("£50") and terms.contains("settle")
      answers.add(pays)
    }
  }

  expect answers.size == 2 and everything.on_offer().size == 14
}
