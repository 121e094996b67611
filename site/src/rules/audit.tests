// Audits a finished week against the rules in README.md. It has its own shifts, days off,
// patience and order of bells, and takes from the game only who does what and how long walks and
// errands are.
import ./bells { Bell, Errand }
import ./comforts { Comfort }
import ./house { Room, Spot }
import ./inventions { Invention }
import ./routes
import ./shifts { Shift }
import ./staff { Servant, can_do }
import ./timesheet { Timesheet }
import ./week { Week }

const day = 16 * 60
const week_end = 7 * day

const board: List<Room> = [
  :regent, :peacock, :damask, :admiral, :willow, :rose,
  :amber, :lilac, :lark, :wren, :linnet, :swift,
]

const within_a_room: List<Comfort> = [
  :morning_fire, :washing_water, :breakfast, :swept_room, :trunks, :lamps, :evening_fire,
  :weekly_bath, :clean_linen, :flowers, :boots, :newspaper, :lapdogs, :evening_wash,
  :afternoon_tea, :daily_bath, :late_supper, :shopping, :small_errands, :even_warmth,
  :spotless_room, :fresh_sheets, :cocktails,
]

// Each shift's stretches of duty, by the clock, in the order that settles ties.
const rota: List<(Shift, List<(Int, Int)>)> = [
  (:all_day, [(6, 22)]),
  (:early, [(6, 14)]),
  (:late, [(14, 22)]),
  (:split, [(6, 11), (15, 20)]),
]

// A minute in which a servant was on duty, and either waited or set out for the bell with this
// turn.
data Opening { servant: Servant, hired: Int, spot: Spot, waited: Int, chose_turn: Int? }

// A bell's place among all of the week's. One that was rung twice in a minute has more than one.
data Turn { bell: Bell, first: Int, last: Int }

// The machines are in the order that they were bought, and the player's bells as they were pulled.
pub fn check(worked: Week, servants: [Servant], bells: [Bell], fitted: [Invention]) {
  expect worked.sheets.map(sheet => sheet.servant) == servants
  errands = worked.sheets.flat_map(sheet => sheet.errands)
  expect_same_bells(errands.map(errand => errand.bell) + worked.missed, bells)

  turns = turns_of(bells, fitted)
  diaries = List.filled_by(servants.size, i => diary_of(worked.sheets[i], i, turns, fitted))
  for bell in worked.missed {
    check_wait(diaries, turns[bell], min(bell.rung_at + patience(bell), week_end), fitted)
  }

  for index, sheet in worked.sheets {
    for errand in sheet.errands {
      expect 0 <= errand.starts - errand.bell.rung_at < patience(errand.bell)
      check_wait(diaries, turns[errand.bell], errand.starts, fitted)
      chosen = diaries[index][errand.starts] else panic("every errand has an opening")
      check_nearest(diaries, chosen, turns[errand.bell], errand.starts, fitted)
    }
  }
}

fn turns_of(bells: [Bell], fitted: [Invention]) -> Map<Bell, Turn> {
  var turns = Map<Bell, Turn>()
  for place, bell in bells.sorted_by(bell => (bell.rung_at, precedence(bell, fitted))) {
    turns.get_or_insert(bell, Turn { bell, first: place, last: place }).last = place
  }

  turns
}

fn precedence(bell: Bell, fitted: [Invention]) -> (Int, Int, Int, Bool) {
  match bell.cause {
    :habit(room, comfort) | :treat(room, comfort) =>
      (0, place_in(board, room), place_in(within_a_room, comfort), bell.chore == :laundry)
    :machine(invention) => (1, place_in(fitted, invention), 0, false)
    :whim(_) => (2, 0, 0, false)
  }
}

fn place_in<T: Equal>(order: [T], item: T) -> Int { order.find(item) else panic("it has no place") }

fn patience(bell: Bell) -> Int {
  if bell.chore is :laundry | :repair { 2 * day } else { 60 }
}

fn expect_same_bells(settled: [Bell], rung: [Bell]) {
  var surplus = Map<Bell, Int>()
  for bell in settled { surplus.get_or_insert(bell, 0) += 1 }
  for bell in rung { surplus.get_or_insert(bell, 0) -= 1 }
  expect surplus.all((_, count) => count == 0)
}

fn is_off(servant: Servant, minute: Int) -> Bool {
  days_since = (minute / day - Int(servant.day_off)).floor_mod(7)
  days_since == 0
    or (days_since == 1 and servant.has_second_day)
    or not is_in_one_stretch(servant.shift, minute, 1)
}

fn place_in_rota(shift: Shift) -> Int {
  rota.find_where(row => row.0 == shift) else panic("it has no place")
}

fn is_in_one_stretch(shift: Shift, starts: Int, minutes: Int) -> Bool {
  time = 6 * 60 + starts % day
  rota[place_in_rota(shift)].1.any(((from, to)) => from * 60 <= time and time + minutes <= to * 60)
}

// Follows a servant through every minute of the week, checking their timesheet on the way.
fn diary_of(
  sheet: Timesheet,
  hired: Int,
  turns: Map<Bell, Turn>,
  fitted: [Invention],
) -> List<Opening?> {
  servant = sheet.servant
  var spot = if servant.role == :laundress { house.laundry } else { house.servants_hall }
  var diary = List<Opening?>(), waited = 0, done = 0
  while diary.size < week_end {
    minute = diary.size
    if is_off(servant, minute) {
      diary.push(none)
    } else if sheet.errands.get(done) is some(errand) and errand.starts == minute {
      opening = Opening { servant, hired, spot, waited, chose_turn: turns[errand.bell].first }
      legs = routes.route(spot, errand.bell.spot(), errand.bell.chore, fitted)
      expect is_able(opening, errand.bell, minute, fitted)
      expect errand.from == spot and errand.legs == legs and errand.to == legs.last()?.to
      expect errand.ends == minute + legs.sum(leg => leg.minutes)
      diary.push(opening)
      diary.grow_by(errand.ends - diary.size, none)
      spot = errand.to
      done += 1
    } else {
      diary.push(Opening { servant, hired, spot, waited, chose_turn: none })
      waited += 1
    }
  }

  expect done == sheet.errands.size and waited == sheet.waited
  days_on = if servant.has_second_day { 5 } else { 6 }
  hours_a_day = rota[place_in_rota(servant.shift)].1.sum(((from, to)) => to - from)
  expect sheet.errands.sum(errand => errand.ends - errand.starts) + waited
    == days_on * hours_a_day * 60
  diary
}

fn is_able(opening: Opening, bell: Bell, minute: Int, fitted: [Invention]) -> Bool {
  if not can_do(opening.servant.role, bell.chore) { return false }
  legs = routes.route(opening.spot, bell.spot(), bell.chore, fitted)
  is_in_one_stretch(opening.servant.shift, minute, legs.sum(leg => leg.minutes))
}

// Whether the servant could have gone to this bell, and waited or went to one behind it instead.
fn passed_by(opening: Opening, turn: Turn, minute: Int, fitted: [Invention]) -> Bool {
  if opening.chose_turn is some(chosen) and chosen <= turn.last { return false }
  is_able(opening, turn.bell, minute, fitted)
}

fn check_wait(diaries: [List<Opening?>], turn: Turn, until: Int, fitted: [Invention]) {
  for diary in diaries {
    for minute in turn.bell.rung_at..until {
      if diary[minute] is some(opening) { expect not passed_by(opening, turn, minute, fitted) }
    }
  }
}

fn check_nearest(
  diaries: [List<Opening?>],
  chosen: Opening,
  turn: Turn,
  minute: Int,
  fitted: [Invention],
) {
  for diary in diaries {
    other = diary[minute] else continue
    if passed_by(other, turn, minute, fitted) {
      expect rank(chosen, turn.bell, fitted) <= rank(other, turn.bell, fitted)
    }
  }
}

// The nearest comes first, and then whoever has waited the most. After that it goes by role, by the
// latest day off, by shift and by the order of hiring.
fn rank(opening: Opening, bell: Bell, fitted: [Invention]) -> (Int, Int, (Int, Int, Int, Int)) {
  servant = opening.servant
  ties = (Int(servant.role), -Int(servant.day_off), place_in_rota(servant.shift), opening.hired)
  (house.minutes_between(opening.spot, bell.spot(), fitted.has(:lift)), -opening.waited, ties)
}
