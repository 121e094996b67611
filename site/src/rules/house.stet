// The plan of the house. It has five floors of five bays, and the stairs rise through the middle.

pub type Floor = Int where 0 <= it <= 4
pub type Bay = Int where 0 <= it <= 4

// Floor 0 is the basement, and bay 0 is on the left.
pub data Spot { floor: Floor, bay: Bay }

pub const stair_bay = 2

pub const cellar = Spot { floor: 0, bay: 0 }
pub const kitchen = Spot { floor: 0, bay: 1 }
pub const servants_hall = Spot { floor: 0, bay: 3 }
pub const laundry = Spot { floor: 0, bay: 4 }
pub const front_hall = Spot { floor: 1, bay: stair_bay }
pub const palm_court = Spot { floor: 1, bay: 4 }

// A room's purse is what its guests can spend, as a percentage of the usual.
pub table Room | label: Str | floor: Floor | bay: Bay | purse: Int {
  regent       | "Regent"   | 2            | 0        | 122
  peacock      | "Peacock"  | 2            | 1        | 116
  damask       | "Damask"   | 2            | 3        | 113
  admiral      | "Admiral"  | 2            | 4        | 119
  willow       | "Willow"   | 3            | 0        | 110
  rose         | "Rose"     | 3            | 1        | 106
  amber        | "Amber"    | 3            | 3        | 104
  lilac        | "Lilac"    | 3            | 4        | 108
  lark         | "Lark"     | 4            | 0        | 102
  wren         | "Wren"     | 4            | 1        | 96
  linnet       | "Linnet"   | 4            | 3        | 92
  swift        | "Swift"    | 4            | 4        | 99
}

pub fn Room.spot(self) -> Spot { Spot { floor: @floor, bay: @bay } }

// The head of the stairs on the same floor.
pub fn Spot.landing(self) -> Spot { Spot { floor: @floor, bay: stair_bay } }

// It takes a minute to cross a bay, and two to climb a flight or one to ride the lift.
pub fn minutes_between(from: Spot, to: Spot, has_lift: Bool) -> Int {
  claim 0 <= result <= 12
  claim (result == 0) == (from == to)

  if from.floor == to.floor { return (from.bay - to.bay).abs() }
  climb = (from.floor - to.floor).abs() * (if has_lift { 1 } else { 2 })
  (from.bay - stair_bay).abs() + climb + (to.bay - stair_bay).abs()
}

expect minutes_between(cellar, Room.swift.spot(), false) == 12
expect minutes_between(cellar, Room.swift.spot(), true) == 8
expect minutes_between(Room.lark.spot(), Room.wren.spot(), false) == 1

// The room overhead is a long way off, since the only way there is by the stairs.
expect minutes_between(Room.regent.spot(), Room.willow.spot(), false) == 6
