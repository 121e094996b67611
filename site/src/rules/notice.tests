import json
import random
import ./aims { Aim }
import ./clock { Weekday }
import ./estate { Estate, with_cash }
import ./shifts { Shift }
import ./staff { Role, Servant }
import ./week

// With no bells, six days are a load of 96. That's the limit in 1922.
test "a load at the limit isn't hard, and one above it is" {
  ada = Servant { name: "Ada", role: :maid, day_off: :sunday }
  sheets = week.run([ada, Servant { ..ada, name: "Bess", is_under_notice: true }], [], []).sheets
  expect of_year(sheets, 1922) == Notices { withdrawn: ["Bess"] }
  expect of_year(sheets, 1923) == Notices { given: ["Ada"], left: ["Bess"] }
}

test "up to three servants are named, and more are counted" {
  notices = Notices { given: ["A", "B", "C", "D"], withdrawn: ["E"], left: ["F", "G"] }
  expect notices.warnings() == ["F and G will leave.", "4 servants will give notice."]
  expect notices.news() == ["F and G left.", "4 servants gave notice.", "E withdrew notice."]
  expect Notices { withdrawn: ["E"] }.warnings().is_empty() and Notices {}.news().is_empty()
}

test "the news says that servants have left, when it counts them" {
  expect Notices { left: ["A", "B", "C"] }.news() == ["A, B and C left."]
  expect Notices { left: ["A", "B", "C", "D"] }.news() == ["4 servants have left."]
}

test "a five-day year counts only if nobody gave notice or left" {
  var played = Estate()
  played.household.set_short_week(true)
  played.close_year()
  (notices, counts) = each(
    (Notices {}, 1),
    (Notices { withdrawn: ["Ada"] }, 1),
    (Notices { given: ["Ada"] }, 0),
    (Notices { left: ["Ada"] }, 0),
  )

  text = json.encode(played).replace(json.encode(Notices {}), json.encode(notices))
  expect Aim.rest.progress(json.decode<Estate>(text)) == counts
}

// What the model knows of someone. `number` is their place in the order of hiring.
data Hand { number: Int, servant: Servant, hired_in: Int, hard_years: List<Int> = [] }

// README.md's rules for hiring and hard years, written again apart from the game's.
data Model { staff: List<Hand>, dismissed: List<Hand> = [], last_year: List<Text> = [], hires: Int }

fn Model.hire(edit self, edit played: Estate, role: Role) {
  played.household.hire(role)
  if @staff.size == 20 { return }
  if @dismissed.find_last_where(hand => hand.servant.role == role) is some(at) {
    back = @dismissed.remove(at)
    @staff.push(back)
    @staff.sort_by(hand => hand.number)
    return
  }

  hired = played.household.servants[@staff.size]
  expect not @last_year.has(hired.name)
  servant = Servant { name: hired.name, role, day_off: hired.day_off }
  @staff.push(Hand { number: @hires, servant, hired_in: played.year() })
  @hires += 1
}

fn Model.change_at_random(edit self, edit played: Estate, edit rng: random.Rng) {
  if @staff.is_empty() or rng.below(5) < 2 {
    return @hire(edit played, Role.all[rng.below(Role.all.size)])
  }

  at = rng.below(@staff.size)
  name = copy @staff[at].servant.name
  match rng.below(5) {
    0 => {
      @staff[at].servant.shift = Shift.all[rng.below(Shift.all.size)]
      played.household.set_shift(name, @staff[at].servant.shift)
    }
    1 => {
      @staff[at].servant.day_off = Weekday.all[rng.below(7)]
      played.household.set_day_off(name, @staff[at].servant.day_off)
    }
    2 => played.household.set_short_week(rng.below(3) == 0)
    else => {
      played.household.dismiss(name)
      hand = @staff.remove(at)
      if hand.hired_in < played.year() { @dismissed.push(hand) }
    }
  }
}

fn Model.servants(self, played: Estate) -> List<Servant> {
  @staff.map(hand => Servant {
    ..hand.servant,
    has_second_day: played.household.has_short_week,
    is_under_notice: hand.hard_years.has(played.year() - 1),
  })
}

table hours_and_pay(shift: Shift) -> (Int, Int) {
  :all_day        => (16, 100)
  :early or :late => (8, 60)
  :split          => (10, 80)
}

fn Model.close_year(edit self, edit played: Estate) {
  (year, is_short, worked) = (played.year(), played.household.has_short_week, played.run_week())
  var wages = 0
  for index in 0..@staff.size {
    edit hand = @staff[index]
    (hours, percent) = hours_and_pay(hand.servant.shift)
    minutes = (if is_short { 5 } else { 6 }) * hours * 60
      + worked.sheets[index].errands.sum(it => it.minutes())
    if minutes / 60 > 160 - 2 * (year - 1890) { hand.hard_years.push(year) }
    wages += chronicle.wage(hand.servant.role, year, is_short) * percent / 100
    if hand.hired_in == year and year >= 1891 {
      wages += chronicle.wage(hand.servant.role, year, false)
    }
  }

  leaving = @staff.filter(hand => hand.hard_years.has(year) and hand.hard_years.has(year - 1))
  outlook = played.outlook(worked)
  expect outlook.books.wages == wages and outlook.notices.left == leaving.map(it => it.servant.name)
  @last_year = @staff.map(hand => hand.servant.name)
  @staff.retain(hand => not leaving.has(hand))
  @dismissed = []
  played.close_year()
}

// Aunt Honoria had a windfall, so that no staff is too dear to keep.
fn rich_estate() -> Estate {
  var played = Estate()
  played.close_year()
  with_cash(played, played.cash + 1_000_000)
}

test "whatever is done to the staff, they leave after just two hard years running" {
  set_time_limit(120s)
  var rng = random.new(each(0..3)), played = rich_estate()
  first = played.household.servants
  var model = Model {
    staff: List.filled_by(6, i => Hand { number: i, servant: first[i], hired_in: 1890 }),
    last_year: first.map(servant => servant.name),
    hires: 6,
  }

  while not played.is_over() {
    for _ in 0..rng.below(14) {
      model.change_at_random(edit played, edit rng)
      expect played.household.servants == model.servants(played)
    }

    played = json.decode<Estate>(json.encode(played))
    model.close_year(edit played)
    expect played.household.servants == model.servants(played)
  }

  expect played.year() == 1930 and aims.reckoning(played).left > 10
}
