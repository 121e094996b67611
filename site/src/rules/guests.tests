import ./bells { Cause }
import ./calls
import ./chores { Chore }
import ./clock
import ./house

fn newcomer() -> Guest { Guest("Miss Test", :lark, 80) }

fn answer(cause: Cause, chore: Chore, delay: Int = 0) -> Errand {
  bell = Bell { rung_at: 0, chore, cause }
  Errand { bell, starts: delay, ends: delay + 5, from: house.cellar, to: house.cellar, legs: [] }
}

fn after_baths(years: Int) -> Guest {
  var guest = newcomer()
  for _ in 0..years {
    guest.remember_stay([answer(:treat(:lark, :daily_bath), :bath)], [])
  }

  guest
}

fn bells_for(guest: Guest, chore: Chore, on_offer: [Comfort]) -> List<Bell> {
  calls.of_guest(guest, on_offer, 1900).filter(bell => bell.chore == chore)
}

test "weekly baths become daily ones, and the laundry doubles" {
  guests = [0, 1, 2, 3, 9].map(years => after_baths(years))
  expect bells_for(newcomer(), :bath, []).size == 1
  expect guests.map(guest => bells_for(guest, :bath, [:daily_bath]).size) == [2, 3, 5, 7, 7]
  expect guests.map(guest => bells_for(guest, :laundry, [:daily_bath]).size) == [3, 4, 5, 6, 6]
}

test "a comfort is a treat until it's brought, and is then expected whether it's offered or not" {
  comfort = each(Comfort.all.filter(it => it.origin != :old))
  var guest = newcomer()
  expect calls.of_guest(guest, [], 1900)
    .all(bell => bell.cause is :habit(_, it) and it.origin == :old)
  treats = calls.of_guest(guest, [comfort], 1900).filter(bell => bell.cause is not :habit(_, _))
  expect not treats.is_empty() and treats.all(bell => bell.cause == :treat(:lark, comfort))

  for year in 1..=4 {
    guest.remember_stay([answer(:treat(:lark, comfort), comfort.chore)], [])
    expect calls.of_guest(guest, [], 1900) == calls.of_guest(guest, [comfort], 1900)
    rung = bells_for(guest, comfort.chore, []).count(bell => bell.cause == :habit(:lark, comfort))
    expect rung == (comfort.weekly * min(year, 3) + 2) / 3
  }
}

test "daily baths fall one on each day" {
  days = bells_for(after_baths(3), :bath, []).map(bell => bell.rung_at / clock.minutes_a_day)
  expect days.sorted() == [0, 1, 2, 3, 4, 5, 6]
}

test "a treat that never came is neither learned nor held against the house" {
  var guest = newcomer()
  treat = Bell { rung_at: 0, chore: :bath, cause: :treat(:lark, :daily_bath) }
  guest.remember_stay([answer(:habit(:lark, :breakfast), :breakfast)], [treat])
  expect guest.learned().is_empty() and guest.goodwill == 90
}

test "washing the towels isn't a bath" {
  var guest = after_baths(1)
  guest.remember_stay([answer(:habit(:lark, :daily_bath), :laundry)], [])
  expect guest.habit(:daily_bath) == 1
  guest.remember_stay([answer(:habit(:lark, :daily_bath), :bath)], [])
  expect guest.habit(:daily_bath) == 2
}

test "a guest learns nothing from the room next door" {
  var guest = newcomer()
  guest.remember_stay([answer(:treat(:wren, :daily_bath), :bath)], [])
  expect guest.learned().is_empty()
}

test "a guest pays half as much for a comfort once it's a settled habit" {
  expect [0, 1, 2, 3].map(years => after_baths(years).habit(:daily_bath)) == [0, 1, 2, 3]
  paid = [0, 1, 3].map(years => {
    Guest { ..after_baths(years), goodwill: 80 }.would_pay([:daily_bath])
  })

  expect paid == [15, 15, 13]
  expect Guest { ..after_baths(3), goodwill: 80 }.would_pay([]) == 12
}

// With the bath in the brochure, the Lark room comes to (144 + 2 * 36 + 10) * 1.02 = 230 pence.
test "the brochure doubles what its comfort adds, until the habit is settled" {
  guests = [0, 1, 2, 3].map(years => Guest { ..after_baths(years), goodwill: 80 })
  on_offer = [Comfort.daily_bath, :evening_wash]
  expect guests.map(guest => guest.would_pay(on_offer, brochure: :daily_bath)) == [19, 19, 19, 14]
  expect guests.map(guest => guest.would_pay(on_offer, brochure: :evening_wash)) == [17, 17, 17, 15]
}

test "an answer is prompt for five minutes" {
  coal = Cause.habit(:lark, :morning_fire)
  errands = [answer(coal, :coal, delay: 5), answer(coal, :coal, delay: 6), answer(coal, :coal)]
  service = service_for(:lark, errands, [Bell { rung_at: 0, chore: :coal, cause: coal }])
  expect service == Service { prompt: 2, late: 1, missed: 1 }
  expect service.marks() == (200 + 40 - 100) / 4
  expect Service {}.marks() == 70
}

test "a year away softens a guest's feelings, and keeps their habits" {
  var guest = Guest { ..after_baths(3), goodwill: 10 }
  guest.stay_away()
  expect guest.goodwill == 30 and guest.learned() == [:daily_bath]
}

test "offering something new moves none of the other bells" {
  before = calls.of_guest(newcomer(), [], 1900)
  after = calls.of_guest(newcomer(), [:flowers, :cocktails], 1900)
  expect after.filter(bell => bell.cause is :habit(_, _)) == before
}
