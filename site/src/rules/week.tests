import random
import ./audit
import ./bells { Cause }
import ./chores { Chore }
import ./clock { Weekday }
import ./house { Room, Spot }
import ./shifts { Shift }
import ./staff { Role }

const ada = Servant { name: "Ada", role: :maid, day_off: :tuesday }
const bea = Servant { name: "Bea", role: :maid, day_off: :tuesday }

fn ring(room: Room, chore: Chore, rung_at: Int) -> Bell {
  Bell { rung_at, chore, cause: :whim(room) }
}

fn rooms_visited(sheet: Timesheet) -> List<Spot> { sheet.errands.map(errand => errand.bell.spot()) }

test "the oldest bell is answered first, even when another is nearer" {
  bells = [ring(:rose, :water, 2), ring(:swift, :water, 1), ring(:rose, :coal, 0)]
  week = run([ada], bells, [:taps, :dumbwaiter])
  expect week.errands().map(errand => errand.bell.rung_at) == [0, 1, 2]
}

test "the nearest servant goes, even when another has had more rest" {
  bells = [ring(:lark, :coal, 0), ring(:swift, :coal, 100), ring(:regent, :coal, 101)]
  week = run([ada, bea], bells, [])
  expect rooms_visited(week.sheets[0]) == [Room.lark.spot(), Room.swift.spot()]
  expect rooms_visited(week.sheets[1]) == [Room.regent.spot()]
}

// One maid ends on the landing above the Rose room. The other, who was done sooner, ends below it.
test "of two who are equally near, the one who has waited more goes" {
  for first, rooms in [[Room.peacock, :lark], [:lark, :peacock]] {
    bells = [ring(rooms[0], :cleaning, 0), ring(rooms[1], :cleaning, 1), ring(:rose, :coal, 100)]
    expect rooms_visited(run([ada, bea], bells, []).sheets[first])
      == [Room.peacock.spot(), Room.rose.spot()]
  }
}

// They come on duty together, in the same spot and with no waiting behind them.
test "a tie after role and day off goes by shift, and then to whoever was hired first" {
  for (first, second, goes) in [
    (Shift.early, Shift.all_day, 1),
    (Shift.split, Shift.early, 1),
    (Shift.early, Shift.split, 0),
    (Shift.split, Shift.split, 0),
  ] {
    maids = [Servant { ..bea, shift: first }, Servant { ..ada, shift: second }]
    expect run(maids, [ring(:rose, :coal, 0)], []).sheets[goes].errands.size == 1
  }
}

test "after a break, a servant sets out from where they stopped" {
  bells = [ring(:lark, :coal, clock.at(:monday, 10)), ring(:rose, :coal, clock.at(:monday, 15))]
  errands = run([Servant { ..ada, shift: :split }], bells, []).errands()
  expect errands.map(errand => errand.from) == [house.servants_hall, Room.lark.spot().landing()]
}

test "a bell that nobody can handle doesn't hold up the next" {
  week = run([ada], [ring(:rose, :luggage, 0), ring(:lark, :coal, 5)], [])
  expect week.errands().map(errand => errand.starts) == [5]
  expect week.missed == [ring(:rose, :luggage, 0)]
}

test "a bell rings in vain on the only maid's day off" {
  week = run([ada], [ring(:rose, :coal, clock.at(:tuesday, 9))], [])
  expect week.errands().is_empty() and week.missed.size == 1
}

// Each servant comes back from time off just before the bell is given up on, or just too late.
test "a guest waits for an hour, and not a minute more" {
  back = clock.at(:wednesday, 6)
  week = run([ada], [ring(:rose, :coal, back - 60), ring(:lark, :coal, back - 59)], [])
  expect week.missed == [ring(:rose, :coal, back - 60)]
  expect week.errands().map(errand => errand.starts) == [back]
}

test "laundry and repairs wait for two days, and not a minute more" {
  (role, chore) = each((Role.laundress, Chore.laundry), (Role.odd_man, Chore.repair))
  servant = Servant { name: "", role, day_off: :tuesday, has_second_day: true }
  (left, back) = (clock.at(:tuesday, 6), clock.at(:thursday, 6))
  week = run([servant], [ring(:rose, chore, left), ring(:lark, chore, left + 1)], [])
  expect week.missed == [ring(:rose, chore, left)]
  expect week.errands().map(errand => errand.starts) == [back]
}

test "with no staff every bell is missed, even one that's outside the week" {
  expect run([], [ring(:rose, :coal, -5), ring(:rose, :coal, 99_999)], []).missed.size == 2
}

test "a missed bell is a worse shortfall than two late ones" {
  coal = [ring(:rose, :coal, 0), ring(:rose, :coal, 15), ring(:rose, :coal, 30)]
  expect run([ada], [], []).worst_shortfall() is none
  expect run([ada], coal, []).worst_shortfall() == Shortfall { chore: :coal, late: 2, missed: 0 }
  expect run([ada], coal + [ring(:rose, :dog, 0)], []).worst_shortfall()?.chore == :dog
}

test "treats and repairs count toward a shortfall" {
  (chore, cause): (Chore, Cause) = each((:dog, :treat(:rose, :lapdogs)), (:repair, :machine(:taps)))
  expect run([ada], [Bell { rung_at: 0, chore, cause }], []).worst_shortfall()
    == Shortfall { chore, late: 0, missed: 1 }
}

type Roles = List<(Role, Bool)> where it.size <= 5
type Calls = List<(Room, Chore, u8)> where it.size <= 24

// The bells crowd round Monday night, so that they compete, and run into bedtime and a day off.
test "a finished week keeps the rules" (roles: Roles, calls: Calls, fitted: List<Invention>) {
  set_time_limit(120s)
  servants = roles.map(((role, is_away)) => Servant {
    name: "",
    role,
    day_off: if is_away { :tuesday } else { :sunday },
  })

  bells = calls.map(((room, chore, minute)) => ring(room, chore, 830 + Int(minute)))
  audit.check(run(servants, bells, fitted), servants, bells, fitted)
}

type Posts = List<(Role, Shift)> where it.size <= 5

// The bells crowd round the hours when a stretch of duty begins or ends.
test "a week of shifts keeps the rules" (posts: Posts, calls: Calls, fitted: List<Invention>) {
  set_time_limit(120s)
  servants = posts.map(((role, shift)) => Servant { name: "", role, day_off: :sunday, shift })
  bells = calls.flat_map(((room, chore, minute)) => {
    [11, 14, 20].map(hour => ring(room, chore, clock.at(:monday, hour) - 128 + Int(minute)))
  })

  audit.check(run(servants, bells, fitted), servants, bells, fitted)
}

// Generated lists are short, so this draws its own: up to twenty servants and 1,500 bells.
test "a crowded week keeps the rules, at any hour and with any days off and shifts" {
  set_time_limit(120s)
  (staff_size, bell_count) = each((2, 200), (3, 1500), (6, 700), (12, 1500), (20, 1500))
  (has_second_day, has_shifts) = (each(false, true), each(false, true))
  var rng = random.new(2 * staff_size + Int(has_second_day))
  servants = List.filled_by(staff_size, i => Servant {
    name: "{i}",
    role: Role.all[i % Role.all.size],
    day_off: Weekday.all[rng.below(7)],
    has_second_day,
    shift: if has_shifts { Shift.all[rng.below(Shift.all.size)] } else { :all_day },
  })

  // Ringing only on the five minutes makes many bells equally old.
  bells = List.filled_by(bell_count, _ => {
    (room, chore) = (Room.all[rng.below(Room.all.size)], Chore.all[rng.below(Chore.all.size)])
    ring(room, chore, 5 * rng.below(minutes_a_week / 5))
  })

  // Between them, the two houses try each invention both fitted and not.
  one_house = Invention.all.filter(_ => rng.below(2) == 0)
  for fitted in [one_house, Invention.all.filter(invention => not one_house.has(invention))] {
    audit.check(run(servants, bells, fitted), servants, bells, fitted)
  }
}
