// The books and the bank. It also has the made-up houses that other tests begin from, since only
// this file can set an Estate's fields.
import ./household { attic_beds }
import ./staff { Role }

// An estate in which nobody will pay the fee, so that its years pass quickly.
pub fn shuttered(years: Int) -> Estate {
  var estate = Estate { ..Estate(), fee: highest_fee, household: Household([]) }
  for _ in 0..years { estate.close_year() }
  estate
}

// The same house with these years in its books, and the cash that they leave.
pub fn with_years(played: Estate, years: [Year]) -> Estate {
  cash = inheritance + years.sum(year => year.books.profit() - year.books.purchases)
  Estate { ..played, years, cash }
}

// The same game with this much cash. The difference goes into its first year's fees.
pub fn with_cash(played: Estate, cash: Int) -> Estate {
  var years = played.years
  years[0].books.fees += cash - played.cash
  with_years(played, years)
}

// The same game, with new regulars who all think this much of the house.
pub fn with_reputation(played: Estate, goodwill: Goodwill) -> Estate {
  Estate { ..played, regulars: played.regulars.map(it => Guest(it.name, it.room, goodwill)) }
}

// A year in which nobody worked, and no money came or went.
pub fn idle_year(number: Int) -> Year {
  books = Books { fees: 0, wages: 0, upkeep: 0, purchases: 0 }
  Year { ..Estate().outlook(Week { sheets: [], missed: [] }), number, books }
}

// Every machine, bought out of the catalog's order, with the last two still on order. Each guest
// has every other comfort as a habit, and the rest as treats.
pub fn crowded_house() -> Estate {
  played = with_cash(shuttered(1), 30_000)
  Estate {
    ..played,
    fee: lowest_fee,
    household: Household(List.filled_by(attic_beds, i => Role.all[i % Role.all.size])),
    owned: [:dumbwaiter, :electric_light, :taps, :lift, :boiler, :vacuum, :telephones, :radiators],
    ordered: [:refrigerator, :washer],
    courtesies: comforts.courtesies,
    regulars: played.regulars.map(guest => {
      var taught = guest
      habits = Comfort.all.filter(comfort => (Int(comfort) + Int(guest.room)) % 2 == 0)
      taught.remember_stay(habits.map(comfort => errand_bringing(comfort, guest.room)), [])
      taught
    }),
  }
}

fn errand_bringing(comfort: Comfort, room: Room) -> Errand {
  bell = Bell { rung_at: 0, chore: comfort.chore, cause: :treat(room, comfort) }
  Errand { bell, starts: 0, ends: 1, from: room.spot(), to: room.spot(), legs: [] }
}

test "the first year's books" {
  var estate = Estate()
  estate.order(:taps)
  estate.close_year()
  wages = 3 * 70 + 90 + 60 + 75
  expect estate.years[0].books
    == Books { fees: 12 * 140, wages, upkeep: 300 + 12 * 35 + 10, purchases: 500 }
  expect estate.cash == 600 + 1680 - 435 - 730 - 500
  expect estate.years[0].learned == [:evening_wash] and estate.owned == [:taps]
}

test "a repair that nobody can do is paid for" {
  var estate = shuttered(0)
  estate.order(:taps)
  expect estate.outlook(estate.run_week()).books.upkeep == 300 + 10 + 30
}

test "the bank forecloses, and then no more years pass" {
  expect not shuttered(4).is_over() and shuttered(4).cash == 600 - 300 - 310 - 320 - 330
  expect shuttered(5).cash == -1000 and not shuttered(5).is_over()
  expect shuttered(9).is_foreclosed() and shuttered(9).year() == 1896
}
