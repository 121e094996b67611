// Shows that the house rule is kept from one match to the next, and from minute to minute.
part of fairness

spec fn have_begun_before(until: Int, sheets: [Timesheet]) -> Bool {
  every sheet in sheets {
    every errand in sheet.errands { errand.starts < until }
  }
}

// A sheet is ahead of the clock only while its servant is out on an errand.
pub spec fn keep_time(now: Int, sheets: [Timesheet]) -> Bool {
  every sheet in sheets { sheet.free_at == max(now, sheet.errands.last()?.ends else 0) }
}

// No bell in the queue stands ahead of one that it should be behind.
pub spec fn is_queued(queue: [Bell], listed: [Bell]) -> Bool {
  every later in 0..queue.size {
    every earlier in 0..later { not is_behind(queue[earlier], queue[later], listed) }
  }
}

// Nor will one, when the bells that are still to come join the queue.
pub spec fn is_queued_before(queue: [Bell], to_come: [Bell], listed: [Bell]) -> Bool {
  is_queued(queue, listed) and every bell in queue {
    every later in to_come { not is_behind(bell, later, listed) }
  }
}

// The bell has been rung, and nobody passed it by before this minute.
pub spec fn has_rung(
  bell: Bell,
  now: Int,
  sheets: [Timesheet],
  listed: [Bell],
  fitted: [Invention],
) -> Bool {
  bell.rung_at <= now and had_to_wait(bell, now, sheets, listed, fitted)
}

spec fn had_to_be_missed(
  missed: [Bell],
  now: Int,
  sheets: [Timesheet],
  listed: [Bell],
  fitted: [Invention],
) -> Bool {
  every bell in missed {
    bell.deadline() <= now and had_to_wait(bell, bell.deadline(), sheets, listed, fitted)
  }
}

// What holds between one minute and the next.
pub spec fn is_fair_until(
  now: Int,
  ringing: [Bell],
  missed: [Bell],
  sheets: [Timesheet],
  listed: [Bell],
  fitted: [Invention],
) -> Bool {
  have_begun_before(now, sheets)
    and keep_time(now, sheets)
    and were_all_fair(sheets, listed, fitted)
    and had_to_be_missed(missed, now, sheets, listed, fitted)
    and every bell in ringing { has_rung(bell, now, sheets, listed, fitted) }
}

// What holds between one match and the next.
pub spec fn is_fair_so_far(
  ringing: [Bell],
  sheets: [Timesheet],
  now: Int,
  listed: [Bell],
  fitted: [Invention],
) -> Bool {
  have_begun_before(now + 1, sheets)
    and keep_time(now, sheets)
    and were_all_fair(sheets, listed, fitted)
    and every bell in ringing {
      has_rung(bell, now, sheets, listed, fitted)
        and now < bell.deadline()
        and is_in_turn(bell, now, sheets, listed, fitted)
    }
}

// Whoever could still be said to have passed this bell by is free, and may yet be sent to it.
spec fn is_in_turn(
  bell: Bell,
  now: Int,
  sheets: [Timesheet],
  listed: [Bell],
  fitted: [Invention],
) -> Bool {
  every sheet in sheets {
    if passed_by(sheet, bell, now, listed, fitted) { dispatch.can_answer(sheet, bell, now, fitted) }
  }
}

// Whether the later sheet has no more written on it than an errand that starts now.
spec fn grew(later: Timesheet, earlier: Timesheet, now: Int) -> Bool {
  later.servant == earlier.servant
    and (later.errands == earlier.errands
      or (later.errands.last() is some(last)
        and last.starts == now
        and later.errands == earlier.errands + [last]))
}

pub spec fn all_grew(later: [Timesheet], earlier: [Timesheet], now: Int) -> Bool {
  later.size == earlier.size and every i in 0..later.size { grew(later[i], earlier[i], now) }
}

// An errand that starts now changes nothing about the minutes before it.
proof fn past_is_fixed(
  later: Timesheet,
  earlier: Timesheet,
  now: Int,
  bell: Bell,
  minute: Int,
  listed: [Bell],
  fitted: [Invention],
) {
  require grew(later, earlier, now) and minute <= now
  claim spot_at(later, minute) == spot_at(earlier, minute)
  claim waited_by(later, minute) == waited_by(earlier, minute)
  claim if passed_by(later, bell, minute, listed, fitted) {
    passed_by(earlier, bell, minute, listed, fitted)
  }
}

// So a wait that was fair stays fair as the sheets grow, and so does an errand.
proof fn wait_stands(
  bell: Bell,
  until: Int,
  later: [Timesheet],
  earlier: [Timesheet],
  now: Int,
  listed: [Bell],
  fitted: [Invention],
) {
  require 0 <= now < minutes_a_week and all_grew(later, earlier, now) and until <= now + 1
  require had_to_wait(bell, until, earlier, listed, fitted)
  claim had_to_wait(bell, until, later, listed, fitted)

  prove every minute in max(bell.rung_at, 0)..until {
    every i in 0..later.size { not passed_by(later[i], bell, minute, listed, fitted) }
  }
}

proof fn errand_stands(
  at: Int,
  errand: Errand,
  later: [Timesheet],
  earlier: [Timesheet],
  now: Int,
  listed: [Bell],
  fitted: [Invention],
) {
  require 0 <= now < minutes_a_week and all_grew(later, earlier, now)
  require 0 <= at < later.size and errand.starts <= now
  require was_fair(earlier[at], errand, earlier, listed, fitted)
  claim was_fair(later[at], errand, later, listed, fitted)

  (bell, minute) = (errand.bell, errand.starts)
  wait_stands(bell, minute, later, earlier, now, listed, fitted)

  // This is why the servant who went is still the nearest.
  past_is_fixed(later[at], earlier[at], now, bell, minute, listed, fitted)
  prove every i in 0..later.size {
    if passed_by(later[i], bell, minute, listed, fitted) {
      passed_by(earlier[i], bell, minute, listed, fitted)
        and spot_at(later[i], minute) == spot_at(earlier[i], minute)
        and waited_by(later[i], minute) == waited_by(earlier[i], minute)
    }
  }
}

proof fn errands_stand(
  later: [Timesheet],
  earlier: [Timesheet],
  now: Int,
  listed: [Bell],
  fitted: [Invention],
) {
  require 0 <= now < minutes_a_week
    and all_grew(later, earlier, now)
    and have_begun_before(now + 1, earlier)
  require were_all_fair(earlier, listed, fitted)
  claim every i in 0..later.size {
    every errand in earlier[i].errands { was_fair(later[i], errand, later, listed, fitted) }
  } by {
    errand_stands(i, errand, later, earlier, now, listed, fitted)
  }
}

// Before anyone has been sent in this minute, every bell is in its turn.
pub proof fn minute_begins(
  ringing: [Bell],
  sheets: [Timesheet],
  now: Int,
  listed: [Bell],
  fitted: [Invention],
) {
  require now >= 0 and is_fair_until(now, ringing, [], sheets, listed, fitted)
  require every bell in ringing { now < bell.deadline() }
  claim is_fair_so_far(ringing, sheets, now, listed, fitted)
}

// The errand of a fair match is fair by the timesheets too.
proof fn match_is_fair(
  pair: Match,
  ringing: [Bell],
  sheets: [Timesheet],
  now: Int,
  listed: [Bell],
  fitted: [Invention],
) {
  require dispatch.is_fair(pair, ringing, sheets, now, fitted)
  require ringing[pair.bell].rung_at <= now < ringing[pair.bell].deadline()
  require had_to_wait(ringing[pair.bell], now, sheets, listed, fitted)
  require is_in_turn(ringing[pair.bell], now, sheets, listed, fitted)
  claim was_fair(sheets[pair.offer.servant], pair.offer.errand, sheets, listed, fitted)

  prove every sheet in sheets {
    spot_at(sheet, sheet.free_at) == sheet.spot and waited_by(sheet, sheet.free_at) == sheet.waited
  }
}

// Whoever is sent goes to the oldest bell that they can handle, and so passes no other by.
pub proof fn sending_is_fair(
  pair: Match,
  ringing: [Bell],
  later: [Timesheet],
  earlier: [Timesheet],
  now: Int,
  listed: [Bell],
  fitted: [Invention],
) {
  require dispatch.is_fair(pair, ringing, earlier, now, fitted)
  require is_fair_so_far(ringing, earlier, now, listed, fitted) and is_queued(ringing, listed)
  require 0 <= now < minutes_a_week and all_grew(later, earlier, now)
  require every i in 0..later.size {
    if i == pair.offer.servant {
      later[i].errands == earlier[i].errands + [pair.offer.errand]
        and later[i].free_at == pair.offer.errand.ends
    } else {
      later[i] == earlier[i]
    }
  }

  claim is_fair_so_far(ringing, later, now, listed, fitted)

  match_is_fair(pair, ringing, earlier, now, listed, fitted)
  errand_stands(pair.offer.servant, pair.offer.errand, later, earlier, now, listed, fitted)
  errands_stand(later, earlier, now, listed, fitted)
  prove keep_time(now, later)
  prove every bell in ringing { had_to_wait(bell, now, later, listed, fitted) } by {
    wait_stands(bell, now, later, earlier, now, listed, fitted)
  }
}

// The sheets go from `unsent` to `sent` as the bells are answered, and then the minute passes.
pub proof fn minute_ends(
  ringing: [Bell],
  missed: [Bell],
  unsent: [Timesheet],
  sent: [Timesheet],
  passed: [Timesheet],
  now: Int,
  listed: [Bell],
  fitted: [Invention],
) {
  require 0 <= now < minutes_a_week and had_to_be_missed(missed, now, unsent, listed, fitted)
  require all_grew(sent, unsent, now) and is_fair_so_far(ringing, sent, now, listed, fitted)
  require every bell in ringing { not dispatch.is_answerable(bell, sent, now, fitted) }
  require passed.size == sent.size and keep_time(now + 1, passed)
  require every i, sheet in passed {
    sheet.servant == sent[i].servant and sheet.errands == sent[i].errands
  }

  claim is_fair_until(now + 1, ringing, missed, passed, listed, fitted)

  errands_stand(passed, sent, now, listed, fitted)
  prove every bell in missed { had_to_wait(bell, bell.deadline(), passed, listed, fitted) } by {
    wait_stands(bell, bell.deadline(), sent, unsent, now, listed, fitted)
  }

  prove every bell in ringing { had_to_wait(bell, now + 1, passed, listed, fitted) } by {
    wait_stands(bell, now + 1, passed, sent, now, listed, fitted)
  }
}
