// Where a servant is in the picture at any moment, worked out from their timesheet.
import ../rules/chores { Chore }
import ../rules/clock
import ../rules/house { Spot }
import ../rules/routes { Leg }
import ../rules/timesheet { Timesheet, first_post }
import ./layout { floor_y, storey }

const stair_foot_x = 558.0
const stair_turn_x = 486.0
const lift_x = 604.0

pub type Doing = waiting | working | walking | riding | resting

pub data Point { x: F64, y: F64 }

pub data Pose { at: Point, doing: Doing, faces_left: Bool, carrying: Chore? = none }

// `place` is the servant's position in the staff, which keeps two on one spot from overlapping.
pub fn pose_of(sheet: Timesheet, place: Int, time: F64, has_lift: Bool) -> Pose {
  minute = time.floor().to_int_clamped(0, clock.minutes_a_week - 1)
  if not sheet.servant.works_at(minute) { return in_the_garden(place, time) }
  errand = sheet.latest_errand(minute) else return waiting_at(first_post(sheet.servant), place)

  var elapsed = time - F64(errand.starts)
  for leg in errand.legs {
    if elapsed < F64(leg.minutes) {
      pose = on_leg(leg, elapsed / F64(leg.minutes), place, has_lift)
      return Pose { ..pose, carrying: if leg.is_laden { errand.bell.chore } else { none } }
    }

    elapsed -= F64(leg.minutes)
  }

  waiting_at(errand.to, place)
}

fn waiting_at(spot: Spot, place: Int) -> Pose {
  Pose { at: standing(spot, place), doing: :waiting, faces_left: place % 2 == 0 }
}

fn standing(spot: Spot, place: Int) -> Point {
  Point {
    x: layout.middle_x(spot.bay) + F64((place * 3 % 7 - 3) * 14 + place / 7 * 5),
    y: floor_y(spot.floor),
  }
}

fn in_the_garden(place: Int, time: F64) -> Pose {
  phase = time / 9.0 + F64(place) * 1.3
  middle = if place % 2 == 0 { 62.0 } else { 1038.0 }
  Pose {
    at: Point { x: middle + 42.0 * phase.sin(), y: 558.0 },
    doing: :resting,
    faces_left: phase.cos() < 0.0,
  }
}

fn on_leg(leg: Leg, share: F64, place: Int, has_lift: Bool) -> Pose {
  if leg.from == leg.to {
    return Pose {
      at: standing(leg.to, place),
      doing: :working,
      faces_left: leg.to.bay <= house.stair_bay,
    }
  }

  corners = [standing(leg.from, place)] + climb(leg, has_lift) + [standing(leg.to, place)]
  var left = share * List.filled_by(corners.size - 1, i => gap(corners[i], corners[i + 1])).sum()
  for i in 1..corners.size {
    (from, to) = (corners[i - 1], corners[i])
    if left < gap(from, to) { return between(from, to, left / gap(from, to)) }
    left -= gap(from, to)
  }

  waiting_at(leg.to, place)
}

// The corners of the way from one floor to another: straight up the lift, or zigzag by the stairs.
fn climb(leg: Leg, has_lift: Bool) -> List<Point> {
  (start, end) = (floor_y(leg.from.floor), floor_y(leg.to.floor))
  if leg.from.floor == leg.to.floor { return [] }
  if has_lift {
    return [Point { x: lift_x, y: start }, Point { x: lift_x, y: end }]
  }

  rise = if end < start { -storey / 2.0 } else { storey / 2.0 }
  List.filled_by(2 * (leg.from.floor - leg.to.floor).abs() + 1, turn => {
    Point {
      x: if turn % 2 == 0 { stair_foot_x } else { stair_turn_x },
      y: start + rise * F64(turn),
    }
  })
}

fn gap(from: Point, to: Point) -> F64 { (to.x - from.x).hypot(to.y - from.y) }

fn between(from: Point, to: Point, share: F64) -> Pose {
  at = Point { x: from.x + (to.x - from.x) * share, y: from.y + (to.y - from.y) * share }
  Pose { at, doing: if from.x == to.x { :riding } else { :walking }, faces_left: to.x < from.x }
}
