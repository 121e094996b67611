// What the world outside does to the house, from 1890 to 1929.
import ./staff { Role, Servant }

pub const first_year = 1890
pub const last_year = 1929

// What visitors can spend, as a percentage of what they could in 1890.
pub table prosperity(year: Int) -> Int {
  1897         => 108
  1901         => 94
  1902..=1913  => 105
  1914..=1918  => 88
  1921 or 1926 => 100
  1919..=1928  => 112
  else         => 100
}

// In pounds a year. Servants take a tenth less for a five-day week.
pub fn wage(role: Role, year: Int, has_second_day: Bool) -> Int {
  drift = 100 + 3 * (year - first_year)
  shortage = if year >= 1919 { 60 } else if year >= 1914 { 30 } else { 0 }
  role.wage * (drift + shortage) * (if has_second_day { 90 } else { 100 }) / 10_000
}

pub fn pay(servant: Servant, year: Int) -> Int {
  wage(servant.role, year, servant.has_second_day) * servant.shift.pay / 100
}

// For a new hand, once, whatever their shift and the length of their week.
pub fn agency_fee(role: Role, year: Int) -> Int {
  if year > first_year { wage(role, year, false) } else { 0 }
}

pub const yearly_fall_in_load = 2

// The heaviest load that servants will put up with, in hours.
pub fn load_limit(year: Int) -> Int { 160 - yearly_fall_in_load * (year - first_year) }

// Rates, roof and garden, in pounds a year.
pub fn rates(year: Int) -> Int { 300 + 10 * (year - first_year) }

pub table news(year: Int) -> Str? {
  1890 => "Aunt Honoria has left you the house, its staff and £600."
  1892 => "The mills are hiring. From now on, expect wages to creep up every year."
  1897 => "The Diamond Jubilee. Visitors have more to spend, for one summer."
  1901 => "The Queen is dead. The country is in mourning, and spends less."
  1902 => "A new king, and an appetite for pleasure. Purses open."
  1914 => "War. Visitors count their shillings, and the munitions works outbid you for staff."
  1919 => "Peace. The guests are back with money to spend, but few want to be servants again."
  1921 => "A slump. Guests will pay less this year."
  1922 => "Trade recovers, and someone has brought a gramophone."
  1926 => "The General Strike stops the trains. Guests will pay less this year."
  1929 => "Shares are falling in New York. This is your last season."
  else => none
}

expect wage(:maid, 1890, false) == 70 and wage(:maid, 1890, true) == 63
expect wage(:maid, 1919, false) == 70 * 247 / 100
