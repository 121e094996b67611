fn every_spot() -> List<Spot> { List.filled_by(25, i => Spot { floor: i / 5, bay: i % 5 }) }

// The minutes for a single step: along a corridor, or up or down the middle of the house.
fn step(from: Spot, to: Spot, has_lift: Bool) -> Int? {
  if from.floor == to.floor and (from.bay - to.bay).abs() == 1 { return 1 }
  if from.bay != 2 or to.bay != 2 or (from.floor - to.floor).abs() != 1 { return none }
  if has_lift { 1 } else { 2 }
}

// The claims about who is nearest take their walks from `minutes_between`, so all are tried here.
test "every walk is the quickest way there, step by step" {
  (has_lift, spots) = (each(false, true), every_spot())
  for start in spots {
    var quickest = spots.map(spot => if spot == start { 0 } else { 999 })
    for _ in 0..8 {
      for i, from in spots {
        for j, to in spots {
          minutes = step(from, to, has_lift) else continue
          quickest[j] = min(quickest[j], quickest[i] + minutes)
        }
      }
    }

    expect spots.map(spot => minutes_between(start, spot, has_lift)) == quickest
  }
}
