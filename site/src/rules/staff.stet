// Who works in the house, what each can do, and when.
import json { Json }
import ./chores { Chore }
import ./clock { Weekday }
import ./shifts { Shift }

// A wage is in pounds a year, with board, as it stood in 1890.
pub table Role | label: Str  | wage: Int {
  maid         | "Housemaid" | 70
  footman      | "Footman"   | 90
  laundress    | "Laundress" | 60
  odd_man      | "Odd man"   | 75
}

pub table can_do(role: Role, chore: Chore) -> Bool {
  :maid      | :coal or :water or :breakfast or :bath or :lamps => true
  :maid      | :cleaning or :tray or :flowers or :message => true
  :footman   | :coal or :breakfast or :lamps or :luggage or :tray => true
  :footman   | :message or :boots or :dog => true
  :laundress | :laundry                   => true
  :odd_man   | :coal or :water or :luggage or :boots or :dog or :repair => true
  _          | _                          => false
}

claim every chore: Chore {
  any role: Role { can_do(role, chore) }
}

// Such as "housemaid or footman".
pub fn who_can_do(chore: Chore) -> Text {
  Role.all.filter(role => can_do(role, chore)).map(role => role.label.lower_ascii()).join(" or ")
}

// With a second day off, which follows the first, a servant works a five-day week.
pub data Servant {
  name: Text,
  role: Role,
  day_off: Weekday,
  has_second_day: Bool = false,
  shift: Shift = :all_day,
  is_under_notice: Bool = false,
}

pub Servant is Json

pub fn Servant.is_off_on(self, day: Weekday) -> Bool {
  day == @day_off or (@has_second_day and day == @day_off.next())
}

pub fn Servant.works_at(self, minute: Int) -> Bool {
  // This says which minutes those are without the calendar's help, in case that's wrong.
  spec day = minute / (16 * 60) % 7
  spec is_off = day == Int(@day_off) or (@has_second_day and day == (Int(@day_off) + 1) % 7)
  claim if minute >= 0 { result == (not is_off and shifts.fits(@shift, minute, 1)) }

  not @is_off_on(clock.weekday_of(minute)) and @shift.covers(clock.hour_of(minute))
}

test "a day off runs from its first minute to its last" {
  ada = Servant { name: "Ada", role: :maid, day_off: :tuesday }
  expect [959, 960, 1919, 1920].map(minute => ada.works_at(minute)) == [true, false, false, true]
}

test "a second day off after Sunday is Monday" {
  ada = Servant { name: "Ada", role: :maid, day_off: :sunday, has_second_day: true }
  expect Weekday.all.filter(day => ada.is_off_on(day)) == [:monday, :sunday]
}

test "who does each kind of work" {
  expect Role.all.map(role => Chore.all.filter(chore => can_do(role, chore))) == [
    [:coal, :water, :breakfast, :bath, :lamps, :cleaning, :tray, :message, :flowers],
    [:coal, :breakfast, :lamps, :luggage, :tray, :message, :boots, :dog],
    [:laundry],
    [:coal, :water, :luggage, :boots, :dog, :repair],
  ]
}
