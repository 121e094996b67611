import ./house { Room }

fn minutes_to_swift(chore: Chore, fitted: [Invention]) -> Int {
  minutes_of(route(servants_hall, Room.swift.spot(), chore, fitted))
}

test "coal by hand means going up to ask, down to the cellar and up again" {
  expect minutes_to_swift(:coal, []) == 11 + 1 + 12 + 3 + 12 + 7 + 2
  expect minutes_to_swift(:coal, [:dumbwaiter]) == 11 + 1 + 2 + 3 + 2 + 7 + 2
  expect minutes_to_swift(:coal, [:telephones]) == 3 + 3 + 12 + 7 + 2
  expect minutes_to_swift(:coal, [:radiators, :lift]) == 7 + 4 + 2
}

test "a boiler saves three trips with the cans" {
  expect minutes_to_swift(:bath, []) == 11 + 1 + 3 * (11 + 3 + 11 + 2) + 12
  expect minutes_to_swift(:bath, [:boiler]) == 11 + 12 + 2
}

test "the machines save the minutes that the catalog promises" {
  expect minutes_to_swift(:cleaning, []) == 11 + 45 + 2
  expect minutes_to_swift(:cleaning, [:vacuum]) == 11 + 15 + 2
  expect minutes_of(route(laundry, laundry, :laundry, [])) == 80
  expect minutes_of(route(laundry, laundry, :laundry, [:washer])) == 35
  expect minutes_to_swift(:tray, []) - minutes_to_swift(:tray, [:refrigerator]) == 7 - 2
  expect minutes_to_swift(:lamps, [:electric_light]) == 11 + 1 + 2
  expect minutes_to_swift(:water, [:taps]) == 11 + 1 + 2 + 3 + 2 + 3 + 2
  expect minutes_to_swift(:luggage, []) == 11 + 1 + 2 * (8 + 2 + 8 + 2) + 2
  expect minutes_to_swift(:luggage, [:lift]) == 7 + 1 + 5 + 2 + 5 + 2 + 2
}

test "a route has no jumps, and calls at the room" (
  from: Spot,
  room: Room,
  chore: Chore,
  fitted: List<Invention>,
) {
  legs = route(from, room.spot(), chore, fitted)
  var spot = from
  for leg in legs {
    expect leg.from == spot and leg.minutes >= 1
    spot = leg.to
  }

  expect legs.any(leg => leg.to == room.spot())
}

test "an invention never makes an errand longer" (from: Spot, room: Room, fitted: List<Invention>) {
  for chore in Chore.all {
    before = minutes_of(route(from, room.spot(), chore, fitted))
    for invention in Invention.all {
      expect minutes_of(route(from, room.spot(), chore, fitted + [invention])) <= before
    }
  }
}

test "every invention shortens some errand" {
  invention = each(Invention.all)
  expect Chore.all.any(chore => minutes_to_swift(chore, [invention]) < minutes_to_swift(chore, []))
}
