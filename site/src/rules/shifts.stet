// The hours of the day for which a servant is on duty.
import ./clock

// Pay is a percentage of the wage for working all day.
pub table Shift | label: Str | hours: Str      | pay: Int {
  all_day       | "All day"  | "6am–10pm"      | 100
  early         | "Early"    | "6am–2pm"       | 60
  late          | "Late"     | "2pm–10pm"      | 60
  split         | "Split"    | "6–11am, 3–8pm" | 80
}

// When the stretch of duty that takes in this hour ends, or none if the hour is time off.
table end_of_stretch(shift: Shift, hour: Int) -> Int? {
  :all_day | 6..=21  => 22
  :early   | 6..=13  => 14
  :late    | 14..=21 => 22
  :split   | 6..=10  => 11
  :split   | 15..=19 => 20
  _        | _       => none
}

pub fn Shift.covers(self, hour: Int) -> Bool { end_of_stretch(self, hour) is not none }

// Whether any hour from `from` to just before `to` is on duty.
pub fn Shift.overlaps(self, from: Int, to: Int) -> Bool {
  for hour in from..to {
    if @covers(hour) { return true }
  }

  false
}

// What's left of the present stretch of duty, which is nothing in time off.
pub fn Shift.minutes_left(self, minute: Int) -> Int {
  ends = end_of_stretch(self, clock.hour_of(minute)) else return 0
  (ends - clock.first_hour) * 60 - minute.floor_mod(clock.minutes_a_day)
}

// Whether these minutes lie within one stretch of duty. It gives the hours again for the claims,
// and mustn't use the table above, or they would share its mistakes.
pub spec fn fits(shift: Shift, starts: Int, minutes: Int) -> Bool {
  from = 6 * 60 + starts % (16 * 60)
  to = from + minutes
  match shift {
    :all_day => to <= 22 * 60
    :early => to <= 14 * 60
    :late => from >= 14 * 60 and to <= 22 * 60
    :split => to <= 11 * 60 or (from >= 15 * 60 and to <= 20 * 60)
  }
}

test "a split shift has two stretches of five hours, on any day" {
  dawn = clock.at(each(clock.Weekday.all), 6)
  expect [0, 299, 300, 539, 540, 839, 840].map(minute => Shift.split.minutes_left(dawn + minute))
    == [300, 1, 0, 0, 300, 1, 0]
}
