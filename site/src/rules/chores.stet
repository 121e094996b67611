// The kinds of work that a bell can ask for.
import ./clock { minutes_a_day }

pub table Chore | label: Str {
  coal          | "Coal"
  water         | "Water"
  breakfast     | "Breakfast"
  bath          | "Baths"
  lamps         | "Lamps"
  cleaning      | "Cleaning"
  luggage       | "Luggage"
  laundry       | "Laundry"
  tray          | "Trays"
  message       | "Messages"
  boots         | "Boots"
  flowers       | "Flowers"
  dog           | "Dogs"
  repair        | "Repairs"
}

// Nobody stands waiting for the work that's done below stairs, so it can be left for longer.
pub fn Chore.is_below_stairs(self) -> Bool { self is :laundry | :repair }

// A bell is answered promptly if a servant sets out within this many minutes.
pub fn Chore.grace(self) -> Int {
  if @is_below_stairs() { minutes_a_day } else { 5 }
}

// After this many minutes, whoever rang gives up.
pub fn Chore.patience(self) -> Int {
  if @is_below_stairs() { 2 * minutes_a_day } else { 60 }
}
