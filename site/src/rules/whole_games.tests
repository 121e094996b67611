// Games that are played at their real size, with their weeks audited and their figures checked.
import random
import ./accounts { Year }
import ./audit
import ./bells { Bell }
import ./clock { Weekday }
import ./comforts { Comfort }
import ./estate { Estate, crowded_house, lowest_fee, shuttered, with_cash }
import ./guests { Service }
import ./house { Room }
import ./household { attic_beds }
import ./inventions { Invention }
import ./managers { change_plan_at_random, keen_fee, keep_nine_servants, modernized_until }
import ./notice { Notices }
import ./shifts { Shift }
import ./staff { Role }
import ./week

test "a house that never changes is lost in the end" {
  set_time_limit(120s)
  var estate = Estate()
  while not estate.is_over() { estate.close_year() }
  expect estate.is_foreclosed()
}

test "forty years of buying everything save most of the old work, and leave more work than before" {
  set_time_limit(120s)
  var estate = Estate()

  // This keeps its own record of what each guest has been brought.
  var brought = Set<(Text, Comfort)>()
  while not estate.is_over() {
    keep_nine_servants(edit estate)
    for invention in Invention.all { estate.order(invention) }
    estate.set_offered(:boots, estate.year() % 7 < 3)
    estate.fee = keen_fee(estate)
    for bell in estate.bells() {
      if bell.cause is :habit(room, comfort) and comfort.origin != :old {
        expect brought.has((estate.regulars[Int(room)].name, comfort))
      }
    }

    for errand in estate.run_week().errands() {
      if errand.bell.cause is :treat(room, comfort) {
        brought.add((estate.regulars[Int(room)].name, comfort))
      }
    }

    estate.close_year()
  }

  last = estate.years[39].hours
  expect estate.year() == 1930 and estate.owned.size == Invention.all.size
  expect last.saved() > last.by_hand * 2 / 3 and last.spared() < 0
}

test "a modernized house that keeps everyone on all day loses 91 servants before its last year" {
  set_time_limit(120s)
  played = modernized_until(1930)
  expect played.years[..39].sum(year => year.notices.left.size) == 91
  expect played.years[39].service == Service { prompt: 1353, late: 35, missed: 1 }
  expect played.cash == 7837 and played.reputation() == 94
}

// The game gave these figures before there were brochures.
test "a game without brochures has the figures that it always had" {
  set_time_limit(120s)
  (seed, figures) = each((0, [188_660, 287, 28_014, 3229]), (1, [181_571, 248, 22_961, 3178]))
  var rng = random.new(seed), estate = with_cash(shuttered(1), 200_000)
  while not estate.is_over() {
    keep_nine_servants(edit estate)
    for _ in 0..12 { change_plan_at_random(edit estate, edit rng) }
    estate.close_year()
  }

  expect figures == [
    estate.cash,
    estate.years.sum(year => year.guests),
    estate.years.sum(year => year.service.bells()),
    estate.years.sum(year => year.reputation),
  ]
}

// A plan is how many there are of each role with each day off and shift, and what's been bought.
// Only the names depend on the order.
test "the same plan gives the same year, in whatever order it was made" {
  set_time_limit(120s)
  var rng = random.new(each(0..4))
  start = with_cash(shuttered(1), 5000)
  var posts = List.filled_by(4 + rng.below(12), _ => {
    (
      Role.all[rng.below(Role.all.size)],
      Weekday.all[rng.below(7)],
      Shift.all[rng.below(Shift.all.size)],
    )
  })

  var purchases: List<Invention> = [:taps, :dumbwaiter]
  var outlooks = List<Year>()
  for _ in 0..3 {
    var estate = copy start
    estate.fee = lowest_fee
    for invention in purchases { estate.order(invention) }
    for index, post in posts {
      estate.household.hire(post.0)
      name = copy estate.household.servants[index].name
      estate.household.set_day_off(name, post.1)
      estate.household.set_shift(name, post.2)
    }

    outlook = estate.outlook(estate.run_week())
    hard = estate.household.servants.filter(it => outlook.notices.given.has(it.name))
    given = hard.map(it => "{it.role.name} {it.day_off.name} {it.shift.name}").sorted()
    outlooks.push(Year { ..outlook, bought: [], notices: Notices { ..outlook.notices, given } })
    rng.shuffle(edit posts)
    purchases.reverse()
  }

  expect outlooks[1] == outlooks[0] and outlooks[2] == outlooks[0]
}

// The last of these years has every invention and courtesy, and over a thousand bells.
test "the weeks of a real game keep the rules" {
  set_time_limit(120s)
  var estate = modernized_until(each(1890, 1903, 1928))
  for courtesy in comforts.courtesies { estate.set_offered(courtesy, true) }
  estate.fee = lowest_fee
  if estate.year() == 1928 {
    expect estate.bells().size > 1000 and estate.owned.size == 10
  }

  for _ in 0..2 {
    audit.check(estate.run_week(), estate.household.servants, estate.bells(), estate.fitted())
    estate.household.set_short_week(true)
    for i in 0..attic_beds { estate.household.hire(Role.all[i % Role.all.size]) }
  }
}

// Real weeks have few ties, so this moves each bell back to the start of its hour or its day.
test "equally old bells go by room, then to repairs, and then to the player's own" {
  set_time_limit(120s)
  (estate, span) = (crowded_house(), each(60, clock.minutes_a_day))
  pulled = [Room.swift, :regent, :rose].map(room => Bell {
    rung_at: 180,
    chore: :message,
    cause: :whim(room),
  })

  rung = estate.bells() + pulled
  bells = rung.map(bell => Bell { ..bell, rung_at: bell.rung_at / span * span })
  (servants, bought) = (estate.household.servants, estate.owned + estate.ordered)
  audit.check(week.run(servants, bells, estate.fitted()), servants, bells, bought)
}
