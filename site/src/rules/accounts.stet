// What goes into the books at the end of a year.
import json { Json }
import ./comforts { Comfort }
import ./guests { Goodwill, Service }
import ./hours { Hours }
import ./inventions { Invention }
import ./notice { Notices }

pub const weeks_open = 40

// There are twenty shillings to the pound.
const pounds_a_year_per_shilling = weeks_open * 7 / 20

// In pounds a year.
pub const board_per_guest = 35

// A repair that's left undone each week means calling in a man from town.
pub const cost_of_missed_repair = 30

pub const cost_of_brochure = 50

pub fn takings(fee: Int, guests: Int) -> Int { fee * pounds_a_year_per_shilling * guests }

// In pounds. Upkeep is the rates, the guests' food, the running of the machines and any brochure.
pub data Books { fees: Int, wages: Int, upkeep: Int, purchases: Int }

// Before any purchases.
pub fn Books.profit(self) -> Int { @fees - @wages - @upkeep }

// `learned` has the comforts that someone first experienced this year, when no regular had before.
// `visitors` names the guests who stayed, and is empty in a year that was saved without them.
// A year that was saved without `notices` was hard for nobody.
pub data Year {
  key number: Int,
  fee: Int,
  guests: Int,
  servants: Int,
  had_short_week: Bool,
  books: Books,
  service: Service,
  hours: Hours,
  reputation: Goodwill,
  bought: List<Invention>,
  learned: List<Comfort>,
  visitors: List<Text> = [],
  notices: Notices = Notices {},
}

pub Year is Json

pub table stars(reputation: Goodwill) -> Int {
  90..=100 => 5
  80..=89  => 4
  65..=79  => 3
  45..=64  => 2
  else     => 1
}

pub fn pounds(amount: Int) -> Text {
  if amount < 0 { "−£{amount.abs().with_commas()}" } else { "£{amount.with_commas()}" }
}

expect [44, 45, 64, 65, 79, 80, 89, 90].map(score => stars(score)) == [1, 2, 2, 3, 3, 4, 4, 5]
expect takings(10, 12) == 1680
expect pounds(-1250) == "−£1,250"
