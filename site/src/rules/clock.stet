// One week stands for each year. Its minutes are numbered from six on Monday morning, and the
// nights, when nobody rings or works, are left out.

pub const first_hour = 6
pub const last_hour = 22
pub const minutes_a_day = (last_hour - first_hour) * 60
pub const minutes_a_week = 7 * minutes_a_day

pub table Weekday | label: Str {
  monday          | "Monday"
  tuesday         | "Tuesday"
  wednesday       | "Wednesday"
  thursday        | "Thursday"
  friday          | "Friday"
  saturday        | "Saturday"
  sunday          | "Sunday"
}

pub fn Weekday.next(self) -> Weekday { Weekday.all[(Int(self) + 1) % 7] }

pub fn weekday_of(minute: Int) -> Weekday {
  Weekday.all[minute.floor_div(minutes_a_day).floor_mod(7)]
}

pub fn start_of_day(minute: Int) -> Int { minute - minute.floor_mod(minutes_a_day) }

// By the twenty-four hour clock.
pub fn hour_of(minute: Int) -> Int { first_hour + minute.floor_mod(minutes_a_day) / 60 }

// The minute at which the clock strikes this hour on this day.
pub fn at(day: Weekday, hour: Int) -> Int { Int(day) * minutes_a_day + (hour - first_hour) * 60 }

pub fn time_text(minute: Int) -> Text {
  since_midnight = first_hour * 60 + minute.floor_mod(minutes_a_day)
  hour = since_midnight / 60
  half = if hour < 12 { "am" } else { "pm" }
  "{(hour + 11) % 12 + 1}:{(since_midnight % 60).zero_pad(2)} {half}"
}

pub fn hour_text(hour: Int) -> Text { time_text(at(:monday, hour)).replace(":00", "") }

expect [6, 12, 21].map(hour => hour_text(hour)) == ["6 am", "12 pm", "9 pm"]
expect time_text(0) == "6:00 am"
expect time_text(at(:friday, 12) + 5) == "12:05 pm"
expect time_text(minutes_a_week - 1) == "9:59 pm"
expect weekday_of(minutes_a_day - 1) == :monday and weekday_of(minutes_a_day) == :tuesday
expect [0, 59, 60, 959, 960].map(minute => hour_of(minute)) == [6, 6, 7, 21, 6]
expect Weekday.sunday.next() == :monday
