// What may go in the brochure, and what it does to the guests' prices and habits.
import json
import random
import ./chronicle
import ./comforts { Comfort }
import ./estate { Estate, crowded_house, lowest_fee, shuttered, with_cash }
import ./guests { Guest }
import ./inventions { Invention }
import ./managers { change_plan_at_random, keep_nine_servants }
import ./staff

test "only what's on offer goes in the brochure" {
  var estate = Estate()
  estate.order(:taps)
  estate.set_offered(:boots, true)
  estate.set_brochure(:boots)
  comfort = each(Comfort.all)
  estate.set_brochure(comfort)
  expect estate.brochure == if comfort == :evening_wash { comfort } else { Comfort.boots }
}

test "sending back the taps takes the boiler's daily bath out of the brochure" {
  var estate = with_cash(shuttered(1), 5000)
  for _ in 0..2 { estate.close_year() }
  for invention in [Invention.taps, :boiler] { estate.order(invention) }
  estate.set_brochure(:daily_bath)
  expect estate.brochure == :daily_bath
  estate.cancel_order(:taps)
  expect estate.brochure is none
}

test "guests who stay ring no differently in the year of a brochure" {
  var estate = crowded_house()
  before = estate.bells()
  estate.set_brochure(each(estate.on_offer()))
  expect estate.brochure is not none and estate.bells() == before
}

test "a brochure settles a habit that was begun, but starts none if the comfort never came" {
  (years_of_flowers, habit) = each((0, 0), (1, 3))
  var estate = Estate()
  estate.fee = lowest_fee
  estate.set_offered(:flowers, true)
  for _ in 0..years_of_flowers { estate.close_year() }
  for maid in ["Ada", "Bess", "Clara"] { estate.household.dismiss(maid) }
  estate.set_brochure(:flowers)
  expect estate.staying().size == 12
  expect not estate.run_week().errands().any(errand => errand.bell.chore == :flowers)
  estate.close_year()
  expect estate.regulars[0].habit(:flowers) == habit
  expect estate.bells().any(bell => bell.cause is :habit(_, :flowers)) == (habit > 0)
}

// The model has each guest's years of each comfort, and works out the price apart from the game,
// by the rules for the brochure in README.md.
fn model_price(
  estate: Estate,
  guest: Guest,
  years: Map<(Text, Comfort), Int>,
  boast: Comfort?,
) -> Int {
  var pence = 144
  for comfort in estate.on_offer().filter(it => estate.household.can_provide(it)) {
    is_settled = (years.get((guest.name, comfort)) else 0) >= 3
    pence += comfort.worth * (if is_settled { 1 } else if boast == comfort { 4 } else { 2 }) / 2
  }

  pence * guest.room.purse * (40 + guest.goodwill) / 12_000 * chronicle.prosperity(estate.year())
    / 1200
}

test "whatever goes in the brochure, guests pay and learn as a model says" {
  set_time_limit(120s)
  var rng = random.new(each(0..3)), estate = with_cash(shuttered(1), 200_000)
  var years = Map<(Text, Comfort), Int>(), settled_early = 0, never_came = 0
  while not estate.is_over() {
    keep_nine_servants(edit estate)
    var boast: Comfort? = none
    for _ in 0..12 {
      change_plan_at_random(edit estate, edit rng)
      on_offer = estate.on_offer()
      if boast is some(comfort) and not on_offer.has(comfort) { boast = none }
      if rng.below(3) == 0 {
        boast = on_offer.get(rng.below(on_offer.size + 1))
        estate.set_brochure(boast)
      }

      expect estate.brochure == boast
    }

    // In some years everyone comes, and there's nobody to make the boast good.
    if boast is some(comfort) and rng.below(3) == 0 {
      estate.fee = lowest_fee
      for servant in estate.household.servants.filter(it => staff.can_do(it.role, comfort.chore)) {
        estate.household.dismiss(servant.name)
      }
    }

    for guest in estate.regulars {
      expect estate.most_paid_by(guest) == model_price(estate, guest, years, boast)
    }

    worked = estate.run_week()
    errands = worked.errands()
    for guest in estate.staying() {
      for comfort in Comfort.all.filter(it => it.origin != :old) {
        edit enjoyed = years.get_or_insert((guest.name, comfort), 0)
        if errands.any(errand => errand.brings(comfort, guest.room)) { enjoyed += 1 }
        if boast != comfort or enjoyed >= 3 { continue }
        if enjoyed == 0 {
          never_came += 1
        } else {
          enjoyed = 3
          settled_early += 1
        }
      }
    }

    shown = estate.outlook(worked)
    estate = json.decode<Estate>(json.encode(estate))
    estate.close_year()
    expect estate.years.last() == shown and estate.brochure is none
    for guest in estate.regulars {
      for comfort in Comfort.all.filter(it => it.origin != :old) {
        expect guest.habit(comfort) == min(years.get((guest.name, comfort)) else 0, 3)
      }
    }
  }

  expect estate.year() == 1930 and settled_early > 0 and never_came > 0
}
