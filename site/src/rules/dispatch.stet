// The oldest unanswered bell goes to the nearest free servant able to handle it.
import ./bells { Bell, Errand }
import ./house { Spot }
import ./inventions { Invention }
import ./routes
import ./shifts
import ./staff { Servant, can_do }
import ./timesheet { Timesheet }

// An errand for the servant who has this position in the list of timesheets.
pub data Offer { servant: Size, errand: Errand }

// The offer that answers the bell which has this position in the list of ringing bells.
pub data Match { bell: Size, offer: Offer }

// The errand that this servant would run to answer the bell now, if they're able to.
fn errand_for(sheet: Timesheet, bell: Bell, now: Int, fitted: [Invention]) -> Errand? {
  claim (result is not none) == can_answer(sheet, bell, now, fitted)
  claim if result is some(errand) { is_errand_for(errand, sheet, bell, now, fitted) }

  // This only saves working out a route for someone who couldn't go.
  if not sheet.is_free(now) or not can_do(sheet.servant.role, bell.chore) { return none }

  legs = routes.route(sheet.spot, bell.spot(), bell.chore, fitted)
  to = legs.last()?.to else sheet.spot
  errand = Errand {
    bell,
    starts: now,
    ends: now + routes.minutes_of(legs),
    from: sheet.spot,
    to,
    legs,
  }

  if sheet.can_take(errand) { errand } else { none }
}

// The lowest goes: the nearest, and then whoever has had more rest. Role, day off and shift come
// next, so that the order of hiring only decides between servants who are alike in all three.
fn rank(sheet: Timesheet, bell: Bell, fitted: [Invention]) -> (Int, Int, Int, Int, Int) {
  distance = house.minutes_between(sheet.spot, bell.spot(), fitted.has(:lift))
  servant = sheet.servant
  (distance, -sheet.waited, Int(servant.role), -Int(servant.day_off), Int(servant.shift))
}

pub spec fn minutes_needed(from: Spot, bell: Bell, fitted: [Invention]) -> Int {
  routes.route(from, bell.spot(), bell.chore, fitted).sum(leg => leg.minutes)
}

// Whether a servant who stands at `spot` is on duty, does this work, and would be done within their
// present stretch of duty.
pub spec fn is_able(
  servant: Servant,
  spot: Spot,
  bell: Bell,
  now: Int,
  fitted: [Invention],
) -> Bool {
  servant.works_at(now)
    and can_do(servant.role, bell.chore)
    and shifts.fits(servant.shift, now, minutes_needed(spot, bell, fitted))
}

pub spec fn can_answer(sheet: Timesheet, bell: Bell, now: Int, fitted: [Invention]) -> Bool {
  sheet.free_at == now and is_able(sheet.servant, sheet.spot, bell, now, fitted)
}

pub spec fn is_answerable(bell: Bell, sheets: [Timesheet], now: Int, fitted: [Invention]) -> Bool {
  any sheet in sheets { can_answer(sheet, bell, now, fitted) }
}

// The errand sets out now from where the servant stands, and takes as long as its route does.
pub spec fn is_errand_for(
  errand: Errand,
  sheet: Timesheet,
  bell: Bell,
  now: Int,
  fitted: [Invention],
) -> Bool {
  errand.bell == bell
    and errand.from == sheet.spot
    and errand.starts == now
    and errand.ends == now + minutes_needed(sheet.spot, bell, fitted)
    and sheet.can_take(errand)
}

// Whether a servant at `spot` may be sent ahead of one at `other`, having waited `lead` minutes
// more than they have. The lift shortens a walk, and nothing else does. This mustn't call
// `rank`, or the claims would share its mistakes.
pub spec fn may_go_first(
  spot: Spot,
  other: Spot,
  lead: Int,
  bell: Bell,
  fitted: [Invention],
) -> Bool {
  walk = house.minutes_between(spot, bell.spot(), fitted.has(:lift))
  other_walk = house.minutes_between(other, bell.spot(), fitted.has(:lift))
  walk < other_walk or (walk == other_walk and lead >= 0)
}

pub spec fn is_nearest(
  offer: Offer,
  bell: Bell,
  sheets: [Timesheet],
  now: Int,
  fitted: [Invention],
) -> Bool {
  sheet = sheets.get(offer.servant) else return false
  is_errand_for(offer.errand, sheet, bell, now, fitted) and every other in sheets {
    if can_answer(other, bell, now, fitted) {
      may_go_first(sheet.spot, other.spot, sheet.waited - other.waited, bell, fitted)
    }
  }
}

// The house rule. A bell that no free servant can handle doesn't hold up the ones behind it. Of
// those that are equally old, the first in the list goes.
pub spec fn is_fair(
  pair: Match,
  bells: [Bell],
  sheets: [Timesheet],
  now: Int,
  fitted: [Invention],
) -> Bool {
  bell = bells.get(pair.bell) else return false
  is_oldest = every other in bells {
    if is_answerable(other, sheets, now, fitted) { bell.rung_at <= other.rung_at }
  }

  is_first_of_its_age = every other in bells[..pair.bell] {
    if is_answerable(other, sheets, now, fitted) { bell.rung_at < other.rung_at }
  }

  is_oldest and is_first_of_its_age and is_nearest(pair.offer, bell, sheets, now, fitted)
}

pub fn next_match(bells: [Bell], sheets: [Timesheet], now: Int, fitted: [Invention]) -> Match? {
  claim if result is some(pair) { is_fair(pair, bells, sheets, now, fitted) }
  claim if result is none {
    every bell in bells { not is_answerable(bell, sheets, now, fitted) }
  }

  var best: Match? = none
  for index, bell in bells {
    invariant if best is some(pair) { is_fair(pair, bells[..index], sheets, now, fitted) }
    invariant if best is none {
      every seen in bells[..index] { not is_answerable(seen, sheets, now, fitted) }
    }

    if best is some(pair) and bells[pair.bell].rung_at <= bell.rung_at { continue }
    if nearest_offer(bell, sheets, now, fitted) is some(offer) {
      best = Match { bell: index, offer }
    }
  }

  best
}

fn nearest_offer(bell: Bell, sheets: [Timesheet], now: Int, fitted: [Invention]) -> Offer? {
  claim if result is some(offer) { is_nearest(offer, bell, sheets, now, fitted) }
  claim if result is none { not is_answerable(bell, sheets, now, fitted) }

  var best: Offer? = none
  for index, sheet in sheets {
    invariant if best is some(offer) { is_nearest(offer, bell, sheets[..index], now, fitted) }
    invariant if best is none { not is_answerable(bell, sheets[..index], now, fitted) }

    errand = errand_for(sheet, bell, now, fitted) else continue
    if best is some(offer) {
      if rank(sheets[offer.servant], bell, fitted) <= rank(sheet, bell, fitted) { continue }
    }

    best = Offer { servant: index, errand }
  }

  best
}
