// Ways of running the house, for tests that need a game with some years behind it.
import random
import ./comforts
import ./estate { Estate, Fee, highest_fee, lowest_fee }
import ./inventions { Invention }
import ./shifts { Shift }
import ./staff { Role }

// A manager who replaces whoever leaves, buys each invention as soon as possible, and keeps at
// least ten rooms let.
pub fn modernized_until(year: Int) -> Estate {
  var played = Estate()
  keep_nine_servants(edit played)
  played.set_offered(:boots, true)
  while played.year() < year and not played.is_over() {
    for invention in Invention.all { played.order(invention) }
    played.fee = keen_fee(played)
    played.close_year()
    if not played.is_over() { keep_nine_servants(edit played) }
  }

  played
}

pub fn keep_nine_servants(edit played: Estate) {
  for (role, wanted) in [
    (Role.maid, 5),
    (Role.footman, 2),
    (Role.laundress, 1),
    (Role.odd_man, 1),
  ] {
    for _ in played.household.count(role)..wanted { played.household.hire(role) }
  }
}

// The fee that fills at least ten rooms.
pub fn keen_fee(played: Estate) -> Fee {
  played.regulars
    .map(guest => played.most_paid_by(guest))
    .sorted()[2]
    .clamp(lowest_fee, highest_fee)
}

// Courtesies come and go, orders are sent back, and the fee keeps some of the guests away.
pub fn change_plan_at_random(edit played: Estate, edit rng: random.Rng) {
  courtesy = comforts.courtesies[rng.below(comforts.courtesies.size)]
  invention = Invention.all[rng.below(Invention.all.size)]
  servant = copy played.household.servants[rng.below(played.household.servants.size)]
  match rng.below(6) {
    0 => played.set_offered(courtesy, rng.below(2) == 0)
    1 | 2 => played.order(invention)
    3 => played.cancel_order(invention)
    4 => played.household.set_shift(servant.name, Shift.all[rng.below(Shift.all.size)])
    else => {
      guest = played.regulars[rng.below(played.regulars.size)]
      played.fee = played.most_paid_by(guest).clamp(lowest_fee, highest_fee)
    }
  }
}
