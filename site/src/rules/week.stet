// A whole week in the house, worked through a minute at a time.
import ./bells { Bell, Errand }
import ./chores { Chore }
import ./clock { minutes_a_week }
import ./dispatch
import ./fairness
import ./guests
import ./inventions { Invention }
import ./staff { Servant }
import ./timesheet { Timesheet }

// Each bell ends up in one errand on one timesheet, or else in `missed`.
pub data Week { sheets: List<Timesheet>, missed: List<Bell> }

// Bells that are equally old are answered in the order that they have in `bells`.
pub fn run(servants: [Servant], bells: [Bell], fitted: [Invention]) -> Week {
  // Every servant's sheet is filled in to the end of the week, and no further.
  claim are_filled_to(minutes_a_week, result.sheets, servants)

  // Each bell that was rung is answered or missed just once, and no other bell is.
  claim every bell: Bell {
    times_settled(bell, result.sheets, result.missed) == bells.count_of(bell)
  }

  // Every errand kept the house rule, and a bell was missed only if nobody could be spared for it.
  claim fairness.were_all_fair(result.sheets, bells, fitted)
  claim every bell in result.missed {
    fairness.had_to_wait(bell, min(bell.deadline(), minutes_a_week), result.sheets, bells, fitted)
  }

  due = bells.sorted_by(bell => bell.rung_at)
  prove fairness.is_queued(due, bells)
  var sheets = servants.map(servant => Timesheet(servant))
  var ringing = List<Bell>(), missed = List<Bell>(), rung = 0
  for now in 0..minutes_a_week {
    // No sheet falls behind the clock.
    invariant are_filled_to(now, sheets, servants)

    invariant rung <= due.size
    invariant every bell: Bell {
      times_settled(bell, sheets, missed) + ringing.count_of(bell) == due[..rung].count_of(bell)
    }

    invariant fairness.is_fair_until(now, ringing, missed, sheets, bells, fitted)
    invariant now == 0 or every i in rung..due.size { due[i].rung_at >= now }
    invariant fairness.is_queued_before(ringing, due[rung..], bells)

    while rung < due.size and due[rung].rung_at <= now {
      invariant every bell in ringing { fairness.has_rung(bell, now, sheets, bells, fitted) }
      invariant fairness.is_queued_before(ringing, due[rung..], bells)

      ringing.push(due[rung])
      rung += 1
    }

    give_up(edit ringing, edit missed, now)
    proof fairness.minute_begins(ringing, sheets, now, bells, fitted)
    spec unsent = sheets
    answer_bells(edit ringing, edit sheets, now, bells, fitted)
    spec sent = sheets
    pass_minute(edit sheets, now)
    proof fairness.minute_ends(ringing, missed, unsent, sent, sheets, now, bells, fitted)
  }

  Week { sheets, missed: missed + ringing + due[rung..] }
}

spec fn times_answered(bell: Bell, sheets: [Timesheet]) -> Int {
  sheets.sum(sheet => sheet.errands.count(errand => errand.bell == bell))
}

spec fn times_settled(bell: Bell, sheets: [Timesheet], missed: [Bell]) -> Int {
  times_answered(bell, sheets) + missed.count_of(bell)
}

spec fn are_filled_to(now: Int, sheets: [Timesheet], servants: [Servant]) -> Bool {
  sheets.size == servants.size and every i, sheet in sheets {
    sheet.servant == servants[i] and now <= sheet.free_at <= minutes_a_week
  }
}

// Whether the same servants' sheets have only gone forward, and not beyond the week.
spec fn follow_on(later: [Timesheet], earlier: [Timesheet]) -> Bool {
  later.size == earlier.size and every i, sheet in later {
    sheet.servant == earlier[i].servant
      and earlier[i].free_at <= sheet.free_at <= max(earlier[i].free_at, minutes_a_week)
  }
}

fn pass_minute(edit sheets: List<Timesheet>, now: Int) {
  proved require now < minutes_a_week
  claim follow_on(sheets, old sheets) and every sheet in sheets { sheet.free_at != now }
  claim every bell: Bell {
    times_answered(bell, sheets) == times_answered(bell, old sheets)
  }

  claim every i, sheet in sheets { sheet.errands == (old sheets)[i].errands }
  claim if fairness.keep_time(now, old sheets) { fairness.keep_time(now + 1, sheets) }

  for edit sheet in sheets { sheet.pass(now) }
}

fn give_up(edit ringing: List<Bell>, edit missed: List<Bell>, now: Int) {
  claim every bell: Bell {
    (ringing + missed).count_of(bell) == (old ringing + old missed).count_of(bell)
  }

  claim every bell in ringing { (old ringing).has(bell) and now < bell.deadline() }
  claim every bell in missed {
    (old missed).has(bell) or ((old ringing).has(bell) and bell.deadline() <= now)
  }

  // Those that go on ringing keep their order.
  claim every listed: List<Bell> {
    if fairness.is_queued(old ringing, listed) { fairness.is_queued(ringing, listed) }
  }

  missed.extend(ringing.filter(bell => now >= bell.gives_up_at()))
  ringing.retain(bell => now < bell.gives_up_at())
}

// Sends servants to bells by the house rule, until nobody who's free can answer any that are left.
// `listed` is the whole week's bells, which only the proofs read.
fn answer_bells(
  edit ringing: List<Bell>,
  edit sheets: List<Timesheet>,
  now: Int,
  listed: [Bell],
  fitted: [Invention],
) {
  proved require 0 <= now < minutes_a_week
  proved require fairness.is_fair_so_far(ringing, sheets, now, listed, fitted)
  proved require fairness.is_queued(ringing, listed)
  claim fairness.is_fair_so_far(ringing, sheets, now, listed, fitted)
    and fairness.all_grew(sheets, old sheets, now)
  claim fairness.is_queued(ringing, listed) and every bell in ringing { (old ringing).has(bell) }
  claim follow_on(sheets, old sheets)
  claim every bell: Bell {
    times_answered(bell, sheets) + ringing.count_of(bell)
      == times_answered(bell, old sheets) + (old ringing).count_of(bell)
  }

  claim every bell in ringing { not dispatch.is_answerable(bell, sheets, now, fitted) }

  while dispatch.next_match(ringing, sheets, now, fitted) is some(pair) {
    invariant fairness.is_fair_so_far(ringing, sheets, now, listed, fitted)
      and fairness.all_grew(sheets, old sheets, now)
    invariant fairness.is_queued(ringing, listed)
    invariant every bell in ringing { (old ringing).has(bell) }

    send(edit ringing, edit sheets, pair, now, listed, fitted)
  }
}

// This is the only place where an errand begins, and it can't be called with an unfair match.
fn send(
  edit ringing: List<Bell>,
  edit sheets: List<Timesheet>,
  pair: dispatch.Match,
  now: Int,
  listed: [Bell],
  fitted: [Invention],
) {
  proved require dispatch.is_fair(pair, ringing, sheets, now, fitted)
  proved require 0 <= now < minutes_a_week
  proved require fairness.is_fair_so_far(ringing, sheets, now, listed, fitted)
  proved require fairness.is_queued(ringing, listed)
  claim fairness.is_fair_so_far(ringing, sheets, now, listed, fitted)
  claim fairness.is_queued(ringing, listed)

  _ = ringing.remove(pair.bell)
  sheets[pair.offer.servant].begin(pair.offer.errand)
  proof fairness.sending_is_fair(pair, old ringing, sheets, old sheets, now, listed, fitted)
}

pub fn Week.errands(self) -> List<Errand> {
  // The claims about what guests learn rest on this, so it mustn't lose or invent an errand.
  claim every errand: Errand {
    result.has(errand) == @sheets.any(sheet => sheet.errands.has(errand))
  }

  // Only this count keeps an errand from being listed twice. The claims that each bell is settled
  // just once are about the sheets, and say nothing of this list.
  claim result.size == @sheets.sum(sheet => sheet.errands.size)

  @sheets.flat_map(sheet => sheet.errands)
}

// The bells for one chore that weren't answered promptly.
pub data Shortfall { chore: Chore, late: Int, missed: Int }

// The chore that's worst served, where a missed bell counts as three late ones. This tells the
// player whom to hire, so unlike the outlook it counts every bell, treats and repairs included.
pub fn Week.worst_shortfall(self) -> Shortfall? {
  answered_late = @errands().filter(errand => not errand.is_prompt())
  shortfalls = Chore.all.map(chore => {
    service = guests.count_service(answered_late, @missed, bell => bell.chore == chore)
    Shortfall { chore, late: service.late, missed: service.missed }
  })

  shortfalls.filter(it => it.late + it.missed > 0).max_by(it => it.late + 3 * it.missed)
}
