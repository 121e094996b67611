// Ordering inventions, and sending them back.
import ./estate { Estate, idle_year, shuttered, with_cash, with_years }
import ./inventions { Invention, prerequisite }

test "an invention has to exist, have what it needs, and be paid for" {
  var estate = Estate()
  expect estate.obstacle_to(:boiler) == :not_invented
  expect estate.obstacle_to(:dumbwaiter) == :short_by(300)
  estate.order(:dumbwaiter)
  estate.order(:taps)
  estate.order(:taps)
  expect estate.ordered == [:taps] and estate.in_hand() == 100
  expect shuttered(3).obstacle_to(:boiler) == :needs(:taps)
}

test "the last pound can be spent, but not one more" {
  expect with_cash(shuttered(1), 500).obstacle_to(:taps) is none
  expect with_cash(shuttered(1), 499).obstacle_to(:taps) == :short_by(1)
}

test "radiators need the boiler, and what runs on current needs the electric light" {
  expect Invention.all.filter_map(it => prerequisite(it).map(needed => "{it.name} {needed.name}"))
    == [
      "boiler taps", "telephones electric_light", "radiators boiler", "vacuum electric_light",
      "washer electric_light", "refrigerator electric_light",
    ]
}

test "sending back the taps sends back the boiler too" {
  var estate = Estate()
  for _ in 0..5 { estate.close_year() }
  estate.order(:taps)
  estate.order(:boiler)
  expect estate.ordered == [:taps, :boiler]
  estate.cancel_order(:taps)
  expect estate.ordered.is_empty() and estate.in_hand() == estate.cash
}

test "sending something back leaves every order that doesn't need it" {
  years = List.filled_by(36, index => idle_year(1890 + index))
  var estate = with_cash(with_years(shuttered(0), years), 30_000)
  for invention in Invention.all { estate.order(invention) }
  expect estate.ordered == Invention.all

  returned = each(Invention.all)
  dependents: List<Invention> = match returned {
    :taps => [:boiler, :radiators]
    :boiler => [:radiators]
    :electric_light => [:telephones, :vacuum, :washer, :refrigerator]
    else => []
  }

  estate.cancel_order(returned)
  expect estate.ordered == Invention.all.filter(it => it != returned and not dependents.has(it))
}
