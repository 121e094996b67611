// Who rings for what in a given year, and when. The same year always has the same bells.
import random
import ./bells { Bell, Cause }
import ./chores { Chore }
import ./clock
import ./comforts { Comfort }
import ./guests { Guest, years_to_settle }
import ./inventions { Invention }

part proofs/calls

pub fn of_guest(guest: Guest, on_offer: [Comfort], year: Int) -> List<Bell> {
  claim every bell in result { is_reasonable(bell, guest, on_offer) }
  claim are_in_order(result, [])

  var bells = List<Bell>()
  for comfort in Comfort.all {
    if guest.has_experienced(comfort) {
      (cause, habit) = (Cause.habit(guest.room, comfort), guest.habit(comfort))
      bells.append(spread(cause, comfort.chore, grown(comfort.weekly, habit), year))
      bells.append(spread(cause, :laundry, grown(comfort.towels(), habit), year))
    } else if on_offer.has(comfort) {
      bells.append(
        spread(:treat(guest.room, comfort), comfort.chore, max(1, comfort.weekly / 4), year)
      )
    }
  }

  bells
}

// Guests expect only what they've experienced, and try only what the house offers and they
// haven't. The bell asks for that comfort's own work, or else for the towels after a daily bath.
pub spec fn is_reasonable(bell: Bell, guest: Guest, on_offer: [Comfort]) -> Bool {
  match bell.cause {
    :habit(room, comfort) if room == guest.room and guest.has_experienced(comfort) =>
      bell.chore == comfort.chore or (comfort == :daily_bath and bell.chore == :laundry)
    :treat(room, comfort) if room == guest.room and not guest.has_experienced(comfort) =>
      bell.chore == comfort.chore and on_offer.has(comfort)
    else => false
  }
}

// The order in which equally old bells are answered. The guests' go first, by room, and then the
// machines', in the order that those were bought.
pub spec fn are_in_order(bells: [Bell], bought: [Invention]) -> Bool {
  every later in 0..bells.size {
    every earlier in 0..later { may_precede(bells[earlier], bells[later], bought) }
  }
}

spec fn may_precede(first: Bell, second: Bell, bought: [Invention]) -> Bool {
  match (first.cause, second.cause) {
    (:machine(one), :machine(other)) => one == other or appears_before(bought, one, other)
    (:habit(_, _) | :treat(_, _), :machine(_)) => true
    (
      :habit(room, comfort) | :treat(room, comfort),
      :habit(next_room, next) | :treat(next_room, next),
    ) => Int(room) < Int(next_room)
      or (room == next_room and place_in_room(first, comfort) <= place_in_room(second, next))
    else => false
  }
}

// One room's bells go in the order of the comforts, with a bath before its towels.
spec fn place_in_room(bell: Bell, comfort: Comfort) -> Int {
  2 * Int(comfort) + Int(bell.chore != comfort.chore)
}

pub fn of_machine(invention: Invention, year: Int) -> List<Bell> {
  claim every bell in result { bell.cause == :machine(invention) }

  spread(:machine(invention), :repair, invention.repairs, year)
}

fn grown(weekly: Int, habit: Int) -> Int { (weekly * habit).ceil_div(years_to_settle) }

// Each cause has its own stream of random numbers, so that one purchase moves no other bell.
fn spread(cause: Cause, chore: Chore, times: Int, year: Int) -> List<Bell> {
  claim every bell in result { bell.cause == cause and bell.chore == chore }
  claim result.size == max(times, 0)

  var rng = random.stream(year, stream_of(cause) * Chore.all.size + Int(chore))
  (from, to) = hours_of(cause, chore)
  var bells = List<Bell>()
  for nth in 0..times {
    day = clock.Weekday.all[day_of(cause, chore, nth, times)]
    bells.push(Bell { rung_at: clock.at(day, from) + rng.below((to - from) * 60), chore, cause })
  }

  bells
}

fn stream_of(cause: Cause) -> Int {
  match cause {
    :habit(room, comfort) | :treat(room, comfort) => (Int(room) + 1) * 100 + Int(comfort)
    :machine(invention) => Int(invention)
    :whim(_) => 0
  }
}

fn hours_of(cause: Cause, chore: Chore) -> (Int, Int) {
  match cause {
    :habit(_, comfort) | :treat(_, comfort) if not chore.is_below_stairs() =>
      (comfort.from, comfort.to)
    else => (6, 12)
  }
}

// Each room starts its round on a different day. Old comforts count backward from there and new
// ones forward, so that the daily baths fall on the six days that the weekly one doesn't.
// Nothing is sent below stairs on a Sunday.
fn day_of(cause: Cause, chore: Chore, nth: Int, times: Int) -> Int {
  days = if chore.is_below_stairs() { 6 } else { 7 }
  step = nth * days / times
  day = match cause {
    :habit(room, comfort) if comfort.origin == :old => Int(room) - 1 - step
    :habit(room, _) | :treat(room, _) | :whim(room) => Int(room) + step
    :machine(invention) => Int(invention) + step
  }

  day.floor_mod(days)
}
