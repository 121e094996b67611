// The labor-saving purchases. Each shortens some errands, and teaches the guests a new comfort.
import ./comforts { Comfort }

pub table Trade | label: Str {
  plumbing      | "Plumbing"
  lifts         | "Lifts"
  wiring        | "Wiring"
}

// The price is in pounds, and `repairs` is how many times a week it needs the odd man.
pub table Invention | label: Str | trade: Trade | year: Int | price: Int | repairs: Int
    | teaches: Comfort {
  taps           | "Water taps"       | :plumbing | 1890 | 500  | 1 | :evening_wash
  dumbwaiter     | "Dumbwaiter"       | :lifts    | 1890 | 900  | 2 | :afternoon_tea
  boiler         | "Hot-water boiler" | :plumbing | 1893 | 2000 | 6 | :daily_bath
  electric_light | "Electric light"   | :wiring   | 1897 | 3600 | 5 | :late_supper
  lift           | "Passenger lift"   | :lifts    | 1901 | 4800 | 6 | :shopping
  telephones     | "Room telephones"  | :wiring   | 1905 | 3200 | 3 | :small_errands
  radiators      | "Radiators"        | :plumbing | 1909 | 4500 | 6 | :even_warmth
  vacuum         | "Vacuum cleaner"   | :wiring   | 1913 | 1800 | 2 | :spotless_room
  washer         | "Washing machine"  | :wiring   | 1919 | 2600 | 4 | :fresh_sheets
  refrigerator   | "Refrigerator"     | :wiring   | 1923 | 2200 | 3 | :cocktails
}

pub table prerequisite(invention: Invention) -> Invention? {
  :boiler    => :taps
  :radiators => :boiler
  :telephones or :vacuum or :washer or :refrigerator => :electric_light
  else       => none
}

// Every purchase teaches something that the guests haven't had at home, and nothing else does.
claim every comfort: Comfort {
  (comfort.origin == :novelty) == (any invention: Invention { invention.teaches == comfort })
}

// Coal, current and spare parts, in pounds a year.
pub fn Invention.running_cost(self) -> Int { @price / 50 }
