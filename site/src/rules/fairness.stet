// The house rule, said of a finished week. It reads only what's written on the timesheets and the
// week's bells as they were `listed`, and knows nothing of the queue that the dispatcher saw. None
// of this file is ever run.
import ./bells { Bell, Errand }
import ./clock { minutes_a_week }
import ./dispatch { Match, is_able, may_go_first }
import ./house { Spot }
import ./inventions { Invention }
import ./timesheet { Timesheet, first_post, minutes_on_duty }

part proofs/fairness

spec fn errands_before(sheet: Timesheet, minute: Int) -> [Errand] {
  sheet.errands.filter(errand => errand.starts < minute)
}

// Where a servant who is between errands stands at this minute.
spec fn spot_at(sheet: Timesheet, minute: Int) -> Spot {
  errands_before(sheet, minute).last()?.to else first_post(sheet.servant)
}

// How long a servant who is between errands has waited so far.
spec fn waited_by(sheet: Timesheet, minute: Int) -> Int {
  minutes_on_duty(sheet.servant, minute)
    - errands_before(sheet, minute).sum(errand => errand.ends - errand.starts)
}

// Whether a bell is younger than another, or as old and after it in the list of the week's bells.
spec fn is_behind(bell: Bell, other: Bell, listed: [Bell]) -> Bool {
  bell.rung_at > other.rung_at
    or (bell.rung_at == other.rung_at and bell != other and not appears_before(listed, bell, other))
}

// Whether the servant could have gone to this bell, and waited or set out for one behind it
// instead.
spec fn passed_by(
  sheet: Timesheet,
  bell: Bell,
  minute: Int,
  listed: [Bell],
  fitted: [Invention],
) -> Bool {
  is_spare = every errand in sheet.errands {
    if errand.starts <= minute < errand.ends {
      errand.starts == minute and is_behind(errand.bell, bell, listed)
    }
  }

  is_spare and is_able(sheet.servant, spot_at(sheet, minute), bell, minute, fitted)
}

// From when the bell was rung to just before `until`, nobody passed it by.
pub spec fn had_to_wait(
  bell: Bell,
  until: Int,
  sheets: [Timesheet],
  listed: [Bell],
  fitted: [Invention],
) -> Bool {
  every minute in max(bell.rung_at, 0)..until {
    every sheet in sheets { not passed_by(sheet, bell, minute, listed, fitted) }
  }
}

// Nobody who passed the bell by was nearer, or as near and had waited more.
spec fn was_nearest(
  sheet: Timesheet,
  errand: Errand,
  sheets: [Timesheet],
  listed: [Bell],
  fitted: [Invention],
) -> Bool {
  (bell, minute) = (errand.bell, errand.starts)
  every other in sheets {
    if passed_by(other, bell, minute, listed, fitted) {
      lead = waited_by(sheet, minute) - waited_by(other, minute)
      may_go_first(spot_at(sheet, minute), spot_at(other, minute), lead, bell, fitted)
    }
  }
}

spec fn was_fair(
  sheet: Timesheet,
  errand: Errand,
  sheets: [Timesheet],
  listed: [Bell],
  fitted: [Invention],
) -> Bool {
  errand.bell.rung_at <= errand.starts < errand.bell.deadline()
    and errand.from == spot_at(sheet, errand.starts)
    and errand.ends == errand.starts + dispatch.minutes_needed(errand.from, errand.bell, fitted)
    and had_to_wait(errand.bell, errand.starts, sheets, listed, fitted)
    and was_nearest(sheet, errand, sheets, listed, fitted)
}

pub spec fn were_all_fair(sheets: [Timesheet], listed: [Bell], fitted: [Invention]) -> Bool {
  every sheet in sheets {
    every errand in sheet.errands { was_fair(sheet, errand, sheets, listed, fitted) }
  }
}
