import json
import random
import ./aims { Aim }
import ./audit
import ./clock { Weekday }
import ./household { attic_beds }
import ./managers { change_plan_at_random, keen_fee, keep_nine_servants, modernized_until }
import ./notice { Notices }
import ./shifts { Shift }
import ./staff { Role }

// An estate in which nobody will pay the fee, so that its years pass quickly.
pub fn shuttered(years: Int) -> Estate {
  var estate = Estate { ..Estate(), fee: highest_fee, household: Household([]) }
  for _ in 0..years { estate.close_year() }
  estate
}

// The same house with these years in its books, and the cash that they leave.
pub fn with_years(played: Estate, years: [Year]) -> Estate {
  cash = inheritance + years.sum(year => year.books.profit() - year.books.purchases)
  Estate { ..played, years, cash }
}

// The same game with this much cash. The difference goes into its first year's fees.
pub fn with_cash(played: Estate, cash: Int) -> Estate {
  var years = played.years
  years[0].books.fees += cash - played.cash
  with_years(played, years)
}

// A year in which nobody worked, and no money came or went.
pub fn idle_year(number: Int) -> Year {
  books = Books { fees: 0, wages: 0, upkeep: 0, purchases: 0 }
  Year { ..Estate().outlook(Week { sheets: [], missed: [] }), number, books }
}

test "the first year's books" {
  var estate = Estate()
  estate.order(:taps)
  estate.close_year()
  wages = 3 * 70 + 90 + 60 + 75
  expect estate.years[0].books
    == Books { fees: 12 * 140, wages, upkeep: 300 + 12 * 35 + 10, purchases: 500 }
  expect estate.cash == 600 + 1680 - 435 - 730 - 500
  expect estate.years[0].learned == [:evening_wash] and estate.owned == [:taps]
}

test "an invention has to exist, have what it needs, and be paid for" {
  var estate = Estate()
  expect estate.obstacle_to(:boiler) == :not_invented
  expect estate.obstacle_to(:dumbwaiter) == :short_by(300)
  estate.order(:dumbwaiter)
  estate.order(:taps)
  estate.order(:taps)
  expect estate.ordered == [:taps] and estate.in_hand() == 100
  expect shuttered(3).obstacle_to(:boiler) == :needs(:taps)
}

test "the last pound can be spent, but not one more" {
  expect with_cash(shuttered(1), 500).obstacle_to(:taps) is none
  expect with_cash(shuttered(1), 499).obstacle_to(:taps) == :short_by(1)
}

test "radiators need the boiler, and what runs on current needs the electric light" {
  expect Invention.all.filter_map(it => prerequisite(it).map(needed => "{it.name} {needed.name}"))
    == [
      "boiler taps", "telephones electric_light", "radiators boiler", "vacuum electric_light",
      "washer electric_light", "refrigerator electric_light",
    ]
}

test "a fortune is thirty thousand pounds, and a five-day week counts only if someone has it" {
  expect Aim.fortune.is_met(with_cash(shuttered(1), 30_000))
    and not Aim.fortune.is_met(with_cash(shuttered(1), 29_999))
  var estate = shuttered(0)
  estate.household.set_short_week(true)
  estate.close_year()
  estate.household.hire(:maid)
  estate.close_year()
  expect Aim.rest.progress(estate) == 1
}

test "sending back the taps sends back the boiler too" {
  var estate = Estate()
  for _ in 0..5 { estate.close_year() }
  estate.order(:taps)
  estate.order(:boiler)
  expect estate.ordered == [:taps, :boiler]
  estate.cancel_order(:taps)
  expect estate.ordered.is_empty() and estate.in_hand() == estate.cash
}

test "sending something back leaves every order that doesn't need it" {
  years = List.filled_by(36, index => idle_year(1890 + index))
  var estate = with_cash(with_years(shuttered(0), years), 30_000)
  for invention in Invention.all { estate.order(invention) }
  expect estate.ordered == Invention.all

  returned = each(Invention.all)
  dependents: List<Invention> = match returned {
    :taps => [:boiler, :radiators]
    :boiler => [:radiators]
    :electric_light => [:telephones, :vacuum, :washer, :refrigerator]
    else => []
  }

  estate.cancel_order(returned)
  expect estate.ordered == Invention.all.filter(it => it != returned and not dependents.has(it))
}

test "a courtesy that's withdrawn is still rung for" {
  var estate = Estate()
  estate.set_offered(:flowers, true)
  estate.close_year()
  estate.set_offered(:flowers, false)
  flowers = estate.bells().filter(bell => bell.chore == :flowers)
  expect flowers.size == 12 * 2 and flowers.all(bell => bell.cause is :habit(_, :flowers))
}

test "guests who stay away keep their habits, and don't ring" {
  var estate = Estate()
  estate.set_offered(:flowers, true)
  estate.close_year()
  estate.fee = highest_fee
  expect estate.bells().is_empty() and estate.expecting(:flowers) == 12
}

test "withdrawing one courtesy leaves the others" {
  var estate = Estate()
  for courtesy in [Comfort.boots, :flowers] { estate.set_offered(courtesy, true) }
  estate.set_offered(:flowers, false)
  expect estate.on_offer() == [:boots]
}

test "nobody pays for a courtesy that none of the staff can provide" {
  var estate = Estate { ..Estate(), household: Household([:maid]) }
  before = estate.most_paid_by(estate.regulars[0])
  estate.set_offered(:lapdogs, true)
  expect estate.most_paid_by(estate.regulars[0]) == before
  estate.household.hire(:footman)
  expect estate.most_paid_by(estate.regulars[0]) == before + 2
}

test "a newcomer has none of the last guest's habits" {
  var estate = Estate()
  estate.order(:taps)
  for _ in 0..2 { estate.close_year() }
  newcomers = estate.regulars.filter(guest => guest.learned().is_empty())
  expect newcomers.map(guest => guest.name) == ["Mrs Tremlett"]
}

// With no staff, those who come give no marks, and those who find it too dear never hear of it.
fn neglected() -> Estate {
  var estate = Estate { ..Estate(), household: Household([]), fee: lowest_fee }
  estate.close_year()
  estate
}

test "a guest who stays away forgets a third of a grievance" {
  var estate = neglected()
  expect estate.regulars.all(guest => guest.goodwill == 35)
  estate.fee = 9
  expect estate.staying().map(guest => guest.room) == [:regent]
  estate.close_year()
  expect estate.regulars.map(guest => guest.goodwill)[..3] == [18, 47, 47]
}

test "a newcomer knows the house only by its reputation" {
  var estate = neglected()
  estate.fee = 9
  estate.close_year()
  newcomer = estate.regulars[Int(Room.lilac)]
  expect newcomer.name == "Mrs Tremlett" and newcomer.goodwill == (18 + 11 * 47) / 12
}

test "a repair that nobody can do is paid for" {
  var estate = shuttered(0)
  estate.order(:taps)
  expect estate.outlook(estate.run_week()).books.upkeep == 300 + 10 + 30
}

test "the bank forecloses, and then no more years pass" {
  expect not shuttered(4).is_over() and shuttered(4).cash == 600 - 300 - 310 - 320 - 330
  expect shuttered(5).cash == -1000 and not shuttered(5).is_over()
  expect shuttered(9).is_foreclosed() and shuttered(9).year() == 1896
}

test "a house that never changes is lost in the end" {
  set_time_limit(120s)
  var estate = Estate()
  while not estate.is_over() { estate.close_year() }
  expect estate.is_foreclosed()
}

test "an estate reads back as it was saved" {
  var estate = Estate()
  estate.order(:taps)
  estate.close_year()
  expect json.decode<Estate>(json.encode(estate)) == estate
}

test "a save isn't read if a room or a servant's name is shared, or an order is beyond the cash" {
  saved = json.encode(Estate())
  (sound, forged) = each(
    (`"room":"wren"`, `"room":"lark"`),
    (`"ordered":[]`, `"ordered":["lift"]`),
    (`"Bess"`, `"Ada"`),
  )
  expect saved.contains(sound) and json.try_decode<Estate>(saved) is not none
  expect json.try_decode<Estate>(saved.replace(sound, forged)) is none
}

test "forty years of buying everything save most of the old work, and leave more work than before" {
  set_time_limit(120s)
  var estate = Estate()

  // This keeps its own record of what each guest has been brought.
  var brought = Set<(Text, Comfort)>()
  while not estate.is_over() {
    keep_nine_servants(edit estate)
    for invention in Invention.all { estate.order(invention) }
    estate.set_offered(:boots, estate.year() % 7 < 3)
    estate.fee = keen_fee(estate)
    for bell in estate.bells() {
      if bell.cause is :habit(room, comfort) and comfort.origin != :old {
        expect brought.has((estate.regulars[Int(room)].name, comfort))
      }
    }

    for errand in estate.run_week().errands() {
      if errand.bell.cause is :treat(room, comfort) {
        brought.add((estate.regulars[Int(room)].name, comfort))
      }
    }

    estate.close_year()
  }

  last = estate.years[39].hours
  expect estate.year() == 1930 and estate.owned.size == Invention.all.size
  expect last.saved() > last.by_hand * 2 / 3 and last.spared() < 0
}

// The last of these years has every invention and courtesy, and over a thousand bells.
test "the weeks of a real game keep the rules" {
  set_time_limit(120s)
  var estate = modernized_until(each(1890, 1903, 1928))
  for courtesy in comforts.courtesies { estate.set_offered(courtesy, true) }
  estate.fee = lowest_fee
  if estate.year() == 1928 {
    expect estate.bells().size > 1000 and estate.owned.size == 10
  }

  for _ in 0..2 {
    audit.check(estate.run_week(), estate.household.servants, estate.bells(), estate.fitted())
    estate.household.set_short_week(true)
    for i in 0..attic_beds { estate.household.hire(Role.all[i % Role.all.size]) }
  }
}

// Every machine, bought out of the catalog's order, with the last two still on order. Each guest
// has every other comfort as a habit, and the rest as treats.
fn crowded_house() -> Estate {
  played = with_cash(shuttered(1), 30_000)
  Estate {
    ..played,
    fee: lowest_fee,
    household: Household(List.filled_by(attic_beds, i => Role.all[i % Role.all.size])),
    owned: [:dumbwaiter, :electric_light, :taps, :lift, :boiler, :vacuum, :telephones, :radiators],
    ordered: [:refrigerator, :washer],
    courtesies: comforts.courtesies,
    regulars: played.regulars.map(guest => {
      var taught = guest
      habits = Comfort.all.filter(comfort => (Int(comfort) + Int(guest.room)) % 2 == 0)
      taught.remember_stay(habits.map(comfort => errand_bringing(comfort, guest.room)), [])
      taught
    }),
  }
}

fn errand_bringing(comfort: Comfort, room: Room) -> Errand {
  bell = Bell { rung_at: 0, chore: comfort.chore, cause: :treat(room, comfort) }
  Errand { bell, starts: 0, ends: 1, from: room.spot(), to: room.spot(), legs: [] }
}

// Real weeks have few ties, so this moves each bell back to the start of its hour or its day.
test "equally old bells go by room, then to repairs, and then to the player's own" {
  set_time_limit(120s)
  (estate, span) = (crowded_house(), each(60, clock.minutes_a_day))
  pulled = [Room.swift, :regent, :rose].map(room => Bell {
    rung_at: 180,
    chore: :message,
    cause: :whim(room),
  })

  rung = estate.bells() + pulled
  bells = rung.map(bell => Bell { ..bell, rung_at: bell.rung_at / span * span })
  (servants, bought) = (estate.household.servants, estate.owned + estate.ordered)
  audit.check(week.run(servants, bells, estate.fitted()), servants, bells, bought)
}

test "a modernized house that keeps everyone on all day loses 91 servants before its last year" {
  set_time_limit(120s)
  played = modernized_until(1930)
  expect played.years[..39].sum(year => year.notices.left.size) == 91
  expect played.years[39].service == Service { prompt: 1353, late: 35, missed: 1 }
  expect played.cash == 7837 and played.reputation() == 94
}

// A plan is how many there are of each role with each day off and shift, and what's been bought.
// Only the names depend on the order.
test "the same plan gives the same year, in whatever order it was made" {
  set_time_limit(120s)
  var rng = random.new(each(0..4))
  start = with_cash(shuttered(1), 5000)
  var posts = List.filled_by(4 + rng.below(12), _ => {
    (
      Role.all[rng.below(Role.all.size)],
      Weekday.all[rng.below(7)],
      Shift.all[rng.below(Shift.all.size)],
    )
  })

  var purchases: List<Invention> = [:taps, :dumbwaiter]
  var outlooks = List<Year>()
  for _ in 0..3 {
    var estate = Estate { ..start, fee: lowest_fee }
    for invention in purchases { estate.order(invention) }
    for index, post in posts {
      estate.household.hire(post.0)
      name = copy estate.household.servants[index].name
      estate.household.set_day_off(name, post.1)
      estate.household.set_shift(name, post.2)
    }

    outlook = estate.outlook(estate.run_week())
    hard = estate.household.servants.filter(it => outlook.notices.given.has(it.name))
    given = hard.map(it => "{it.role.name} {it.day_off.name} {it.shift.name}").sorted()
    outlooks.push(Year { ..outlook, bought: [], notices: Notices { ..outlook.notices, given } })
    rng.shuffle(edit posts)
    purchases.reverse()
  }

  expect outlooks[1] == outlooks[0] and outlooks[2] == outlooks[0]
}

// The game gave these figures before there were brochures.
test "a game without brochures has the figures that it always had" {
  set_time_limit(120s)
  (seed, figures) = each((0, [188_660, 287, 28_014, 3229]), (1, [181_571, 248, 22_961, 3178]))
  var rng = random.new(seed), estate = with_cash(shuttered(1), 200_000)
  while not estate.is_over() {
    keep_nine_servants(edit estate)
    for _ in 0..12 { change_plan_at_random(edit estate, edit rng) }
    estate.close_year()
  }

  expect figures == [
    estate.cash,
    estate.years.sum(year => year.guests),
    estate.years.sum(year => year.service.bells()),
    estate.years.sum(year => year.reputation),
  ]
}

test "only what's on offer goes in the brochure" {
  var estate = Estate()
  estate.order(:taps)
  estate.set_offered(:boots, true)
  estate.set_brochure(:boots)
  comfort = each(Comfort.all)
  estate.set_brochure(comfort)
  expect estate.brochure == if comfort == :evening_wash { comfort } else { Comfort.boots }
}

test "sending back the taps takes the boiler's daily bath out of the brochure" {
  var estate = with_cash(shuttered(1), 5000)
  for _ in 0..2 { estate.close_year() }
  for invention in [Invention.taps, :boiler] { estate.order(invention) }
  estate.set_brochure(:daily_bath)
  expect estate.brochure == :daily_bath
  estate.cancel_order(:taps)
  expect estate.brochure is none
}

test "guests who stay ring no differently in the year of a brochure" {
  var estate = crowded_house()
  before = estate.bells()
  estate.set_brochure(each(estate.on_offer()))
  expect estate.brochure is not none and estate.bells() == before
}

test "a save isn't read if its brochure boasts of what isn't on offer" {
  var estate = Estate()
  estate.set_offered(:boots, true)
  estate.set_brochure(:boots)
  saved = json.encode(estate)
  expect json.try_decode<Estate>(saved) == estate
  expect json.try_decode<Estate>(saved.replace(`["boots"]`, `["flowers"]`)) is none
}

test "a brochure settles a habit that was begun, but starts none if the comfort never came" {
  (years_of_flowers, habit) = each((0, 0), (1, 3))
  var estate = Estate { ..Estate(), fee: lowest_fee }
  estate.set_offered(:flowers, true)
  for _ in 0..years_of_flowers { estate.close_year() }
  for maid in ["Ada", "Bess", "Clara"] { estate.household.dismiss(maid) }
  estate.set_brochure(:flowers)
  expect estate.staying().size == 12
  expect not estate.run_week().errands().any(errand => errand.bell.chore == :flowers)
  estate.close_year()
  expect estate.regulars[0].habit(:flowers) == habit
  expect estate.bells().any(bell => bell.cause is :habit(_, :flowers)) == (habit > 0)
}

// The model has each guest's years of each comfort, and works out the rest from the ticket's words.
fn model_price(
  estate: Estate,
  guest: Guest,
  years: Map<(Text, Comfort), Int>,
  boast: Comfort?,
) -> Int {
  var pence = 144
  for comfort in estate.on_offer().filter(it => estate.household.can_provide(it)) {
    is_settled = (years.get((guest.name, comfort)) else 0) >= 3
    pence += comfort.worth * (if is_settled { 1 } else if boast == comfort { 4 } else { 2 }) / 2
  }

  pence * guest.room.purse * (40 + guest.goodwill) / 12_000 * chronicle.prosperity(estate.year())
    / 1200
}

test "whatever goes in the brochure, guests pay and learn as a model says" {
  set_time_limit(120s)
  var rng = random.new(each(0..3)), estate = with_cash(shuttered(1), 200_000)
  var years = Map<(Text, Comfort), Int>(), settled_early = 0, never_came = 0
  while not estate.is_over() {
    keep_nine_servants(edit estate)
    var boast: Comfort? = none
    for _ in 0..12 {
      change_plan_at_random(edit estate, edit rng)
      on_offer = estate.on_offer()
      if boast is some(comfort) and not on_offer.has(comfort) { boast = none }
      if rng.below(3) == 0 {
        boast = on_offer.get(rng.below(on_offer.size + 1))
        estate.set_brochure(boast)
      }

      expect estate.brochure == boast
    }

    // In some years everyone comes, and there's nobody to make the boast good.
    if boast is some(comfort) and rng.below(3) == 0 {
      estate.fee = lowest_fee
      for servant in estate.household.servants.filter(it => staff.can_do(it.role, comfort.chore)) {
        estate.household.dismiss(servant.name)
      }
    }

    for guest in estate.regulars {
      expect estate.most_paid_by(guest) == model_price(estate, guest, years, boast)
    }

    worked = estate.run_week()
    errands = worked.errands()
    for guest in estate.staying() {
      for comfort in Comfort.all.filter(it => it.origin != :old) {
        edit enjoyed = years.get_or_insert((guest.name, comfort), 0)
        if errands.any(errand => errand.brings(comfort, guest.room)) { enjoyed += 1 }
        if boast != comfort or enjoyed >= 3 { continue }
        if enjoyed == 0 {
          never_came += 1
        } else {
          enjoyed = 3
          settled_early += 1
        }
      }
    }

    shown = estate.outlook(worked)
    estate = json.decode<Estate>(json.encode(estate))
    estate.close_year()
    expect estate.years.last() == shown and estate.brochure is none
    for guest in estate.regulars {
      for comfort in Comfort.all.filter(it => it.origin != :old) {
        expect guest.habit(comfort) == min(years.get((guest.name, comfort)) else 0, 3)
      }
    }
  }

  expect estate.year() == 1930 and settled_early > 0 and never_came > 0
}
