// Everything that a guest might ring for, and how often once it has become a habit.
import ./chores { Chore }

// Guests have had the old comforts at home. The house may offer a courtesy, and an invention
// brings its novelty with it, like it or not.
pub type Origin = old | courtesy | novelty

// A comfort is rung for `weekly` times, between the hours `from` and `to`. Its worth is what it
// adds to the fee that a guest will pay, in pence a night.
pub table Comfort | label: Str | origin: Origin | chore: Chore | weekly: Int | from: Int | to: Int
    | worth: Int {
  morning_fire  | "A morning fire"       | :old      | :coal      | 7  | 6  | 9  | 0
  washing_water | "Washing water"        | :old      | :water     | 7  | 6  | 10 | 0
  breakfast     | "Breakfast in bed"     | :old      | :breakfast | 7  | 8  | 11 | 0
  swept_room    | "A swept room"         | :old      | :cleaning  | 2  | 11 | 15 | 0
  trunks        | "Trunks carried"       | :old      | :luggage   | 2  | 11 | 16 | 0
  lamps         | "Trimmed lamps"        | :old      | :lamps     | 7  | 13 | 18 | 0
  evening_fire  | "An evening fire"      | :old      | :coal      | 7  | 17 | 20 | 0
  weekly_bath   | "A weekly bath"        | :old      | :bath      | 1  | 15 | 19 | 0
  clean_linen   | "Clean linen"          | :old      | :laundry   | 3  | 6  | 12 | 0
  flowers       | "Fresh flowers"        | :courtesy | :flowers   | 4  | 10 | 14 | 12
  boots         | "Polished boots"       | :courtesy | :boots     | 7  | 6  | 9  | 20
  newspaper     | "An ironed newspaper"  | :courtesy | :message   | 7  | 8  | 11 | 14
  lapdogs       | "Lapdogs walked"       | :courtesy | :dog       | 7  | 11 | 17 | 22
  evening_wash  | "A wash before dinner" | :novelty  | :water     | 7  | 17 | 19 | 10
  afternoon_tea | "Afternoon tea"        | :novelty  | :tray      | 7  | 15 | 17 | 16
  daily_bath    | "A daily bath"         | :novelty  | :bath      | 6  | 7  | 10 | 36
  late_supper   | "Late suppers"         | :novelty  | :tray      | 7  | 19 | 21 | 30
  shopping      | "Shopping carried up"  | :novelty  | :luggage   | 7  | 12 | 18 | 40
  small_errands | "Every little thing"   | :novelty  | :message   | 21 | 9  | 20 | 36
  even_warmth   | "Warmth just so"       | :novelty  | :coal      | 21 | 9  | 20 | 44
  spotless_room | "A spotless room"      | :novelty  | :cleaning  | 12 | 10 | 17 | 30
  fresh_sheets  | "Fresh sheets daily"   | :novelty  | :laundry   | 7  | 6  | 12 | 48
  cocktails     | "Iced cocktails"       | :novelty  | :tray      | 14 | 17 | 20 | 54
}

claim every comfort: Comfort { 6 <= comfort.from < comfort.to <= 21 and comfort.weekly >= 1 }

pub const courtesies = Comfort.all.filter(comfort => comfort.origin == :courtesy)

// The loads of washing that a comfort leaves behind it each week. The towels from daily baths are
// as much again as all of a guest's linen.
pub fn Comfort.towels(self) -> Int {
  if self == :daily_bath { 3 } else { 0 }
}
