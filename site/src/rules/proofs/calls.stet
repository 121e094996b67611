// Shows that a year's bells are listed in order, given that each guest's are.
part of calls

pub proof fn year_is_in_order(
  staying: [Guest],
  on_offer: [Comfort],
  bought: [Invention],
  year: Int,
) {
  require every later in 0..staying.size {
    every earlier in 0..later { Int(staying[earlier].room) < Int(staying[later].room) }
  }

  spec from_guests = staying.flat_map(guest => of_guest(guest, on_offer, year))
  spec from_machines = bought.flat_map(invention => of_machine(invention, year))
  claim are_in_order(from_guests + from_machines, bought)

  joined_in_order(staying, guest => of_guest(guest, on_offer, year), bought)
  joined_in_order(bought, invention => of_machine(invention, year), bought)
}

// Callers who are in order, and whose own bells are, give a list that's in order.
proof fn joined_in_order<T: Exact>(
  callers: [T],
  rung_by: fn(T) -> List<Bell>,
  bought: [Invention],
) {
  require every caller in callers { are_in_order(rung_by(caller), bought) }
  require every later in 0..callers.size {
    every earlier in 0..later {
      all_precede(rung_by(callers[earlier]), rung_by(callers[later]), bought)
    }
  }

  claim are_in_order(callers.flat_map(rung_by), bought)

  if callers.size > 0 {
    last = callers.size - 1
    joined_in_order(callers[..last], rung_by, bought)
    prove all_precede(callers[..last].flat_map(rung_by), rung_by(callers[last]), bought)
  }
}

spec fn all_precede(firsts: [Bell], seconds: [Bell], bought: [Invention]) -> Bool {
  every first in firsts {
    every second in seconds { may_precede(first, second, bought) }
  }
}
