// Audits a finished week against the rules in README.md. It has its own hours, days off and
// patience, and takes from the game only who does what and how long walks and errands are.
import ./bells { Bell, Errand }
import ./house { Spot }
import ./inventions { Invention }
import ./routes
import ./staff { Servant, can_do }
import ./timesheet { Timesheet }
import ./week { Week }

const day = 16 * 60
const week_end = 7 * day

// A minute in which a servant was on duty, and either waited or set out for a bell.
data Opening { servant: Servant, spot: Spot, waited: Int, chose_bell_from: Int? }

pub fn check(worked: Week, servants: [Servant], bells: [Bell], fitted: [Invention]) {
  expect worked.sheets.map(sheet => sheet.servant) == servants
  errands = worked.sheets.flat_map(sheet => sheet.errands)
  expect_same_bells(errands.map(errand => errand.bell) + worked.missed, bells)

  diaries = worked.sheets.map(sheet => diary_of(sheet, fitted))
  for bell in worked.missed {
    check_wait(diaries, bell, min(bell.rung_at + patience(bell), week_end), fitted)
  }

  for index, sheet in worked.sheets {
    for errand in sheet.errands {
      expect 0 <= errand.starts - errand.bell.rung_at < patience(errand.bell)
      check_wait(diaries, errand.bell, errand.starts, fitted)
      chosen = diaries[index][errand.starts] else panic("every errand has an opening")
      check_nearest(diaries, chosen, errand, fitted)
    }
  }
}

fn patience(bell: Bell) -> Int {
  if bell.chore is :laundry | :repair { 2 * day } else { 60 }
}

fn expect_same_bells(settled: [Bell], rung: [Bell]) {
  var surplus = Map<Bell, Int>()
  for bell in settled { surplus.get_or_insert(bell, 0) += 1 }
  for bell in rung { surplus.get_or_insert(bell, 0) -= 1 }
  expect surplus.all((_, count) => count == 0)
}

fn is_off(servant: Servant, minute: Int) -> Bool {
  days_since = (minute / day - Int(servant.day_off)).floor_mod(7)
  days_since == 0 or (days_since == 1 and servant.has_second_day)
}

// Follows a servant through every minute of the week, checking their timesheet on the way.
fn diary_of(sheet: Timesheet, fitted: [Invention]) -> List<Opening?> {
  servant = sheet.servant
  var spot = if servant.role == :laundress { house.laundry } else { house.servants_hall }
  var diary = List<Opening?>(), waited = 0, done = 0
  while diary.size < week_end {
    minute = diary.size
    if is_off(servant, minute) {
      diary.push(none)
    } else if sheet.errands.get(done) is some(errand) and errand.starts == minute {
      opening = Opening { servant, spot, waited, chose_bell_from: errand.bell.rung_at }
      legs = routes.route(spot, errand.bell.spot(), errand.bell.chore, fitted)
      expect is_able(opening, errand.bell, minute, fitted)
      expect errand.from == spot and errand.legs == legs and errand.to == legs.last()?.to
      expect errand.ends == minute + legs.sum(leg => leg.minutes)
      diary.push(opening)
      diary.grow_by(errand.ends - diary.size, none)
      spot = errand.to
      done += 1
    } else {
      diary.push(Opening { servant, spot, waited, chose_bell_from: none })
      waited += 1
    }
  }

  expect done == sheet.errands.size and waited == sheet.waited
  days_on = if servant.has_second_day { 5 } else { 6 }
  expect sheet.errands.sum(errand => errand.ends - errand.starts) + waited == days_on * day
  diary
}

fn is_able(opening: Opening, bell: Bell, minute: Int, fitted: [Invention]) -> Bool {
  if not can_do(opening.servant.role, bell.chore) { return false }
  legs = routes.route(opening.spot, bell.spot(), bell.chore, fitted)
  minute % day + legs.sum(leg => leg.minutes) <= day
}

// Whether the servant could have gone to this bell, and waited or went to a younger one instead.
fn passed_by(opening: Opening, bell: Bell, minute: Int, fitted: [Invention]) -> Bool {
  if opening.chose_bell_from is some(rung_at) and rung_at <= bell.rung_at { return false }
  is_able(opening, bell, minute, fitted)
}

fn check_wait(diaries: [List<Opening?>], bell: Bell, until: Int, fitted: [Invention]) {
  for diary in diaries {
    for minute in bell.rung_at..until {
      if diary[minute] is some(opening) { expect not passed_by(opening, bell, minute, fitted) }
    }
  }
}

fn check_nearest(diaries: [List<Opening?>], chosen: Opening, errand: Errand, fitted: [Invention]) {
  for diary in diaries {
    other = diary[errand.starts] else continue
    if passed_by(other, errand.bell, errand.starts, fitted) {
      expect rank(chosen, errand.bell, fitted) <= rank(other, errand.bell, fitted)
    }
  }
}

// The nearest comes first, and then whoever has waited the most.
fn rank(opening: Opening, bell: Bell, fitted: [Invention]) -> (Int, Int) {
  (house.minutes_between(opening.spot, bell.spot(), fitted.has(:lift)), -opening.waited)
}
