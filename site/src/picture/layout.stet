// Where things are in the picture of the house.
import ../rules/house { Bay, Floor, Spot }

pub const width = 1100
pub const height = 676
pub const storey = 100.0

const bay_edges = [130.0, 300.0, 470.0, 630.0, 800.0, 970.0]

pub fn floor_y(floor: Floor) -> F64 { 660.0 - storey * F64(floor) }

pub fn middle_x(bay: Bay) -> F64 { (bay_edges[bay] + bay_edges[bay + 1]) / 2.0 }

// A room is drawn 170 wide from the corner of its ceiling that's furthest from the stairs, so the
// right wing mirrors the left.
pub fn frame_of(spot: Spot) -> Text {
  top = floor_y(spot.floor) - storey
  if spot.bay <= house.stair_bay { return "translate({bay_edges[spot.bay]} {top})" }
  "translate({bay_edges[spot.bay + 1]} {top}) scale(-1 1)"
}

expect frame_of(house.cellar) == "translate(130 560)"
