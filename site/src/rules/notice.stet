// Whose year is hard, and who gives notice, withdraws it or leaves when the year is closed.
import json { Json }
import ./chronicle
import ./timesheet { Timesheet, minutes_on_duty }

// Each is a list of names, in the order of hiring.
pub data Notices { given: List<Text> = [], withdrawn: List<Text> = [], left: List<Text> = [] }

pub Notices is Json

pub fn Notices.was_hard_for_anyone(self) -> Bool { not @given.is_empty() or not @left.is_empty() }

// What the outlook says will happen, with the worst first.
pub fn Notices.warnings(self) -> List<Text> {
  sentences([(@left, "will leave"), (@given, "will give notice")])
}

// What the next year's news says did happen. "5 servants left" would read as if five remained.
pub fn Notices.news(self) -> List<Text> {
  went = if @left.size > 3 { "have left" } else { "left" }
  sentences([(@left, went), (@given, "gave notice"), (@withdrawn, "withdrew notice")])
}

fn sentences(events: [(List<Text>, Str)]) -> List<Text> {
  events.filter(event => not event.0.is_empty()).map(((names, deed)) => "{who(names)} {deed}.")
}

fn who(names: [Text]) -> Text {
  match names {
    [only] => only
    [first, second] => "{first} and {second}"
    [first, second, third] => "{first}, {second} and {third}"
    else => "{names.size} servants"
  }
}

// The rule for a whole week's timesheet, in figures of its own, for the claims.
pub spec fn was_hard(sheet: Timesheet, year: Int) -> Bool {
  on_errands = sheet.errands.sum(errand => errand.ends - errand.starts)
  (minutes_on_duty(sheet.servant, sheet.free_at) + on_errands) / 60 > 160 - 2 * (year - 1890)
}

pub fn is_hard(sheet: Timesheet, year: Int) -> Bool {
  claim result == was_hard(sheet, year)

  sheet.load() > chronicle.load_limit(year)
}

pub fn of_year(sheets: [Timesheet], year: Int) -> Notices {
  claim result.was_hard_for_anyone() == any sheet in sheets { was_hard(sheet, year) }
  claim are_named(result.given, sheets, year, :give_notice)
  claim are_named(result.withdrawn, sheets, year, :withdraw_notice)
  claim are_named(result.left, sheets, year, :leave)

  hard = sheets.filter(sheet => is_hard(sheet, year)).map(sheet => sheet.servant)
  easy = sheets.filter(sheet => not is_hard(sheet, year)).map(sheet => sheet.servant)
  Notices {
    given: hard.filter(servant => not servant.is_under_notice).map(servant => servant.name),
    withdrawn: easy.filter(servant => servant.is_under_notice).map(servant => servant.name),
    left: hard.filter(servant => servant.is_under_notice).map(servant => servant.name),
  }
}

// What a servant may do when a year is closed, for the claims.
pub spec type Decision = give_notice | withdraw_notice | leave

spec fn decides_to(decision: Decision, sheet: Timesheet, year: Int) -> Bool {
  match decision {
    :give_notice => was_hard(sheet, year) and not sheet.servant.is_under_notice
    :withdraw_notice => not was_hard(sheet, year) and sheet.servant.is_under_notice
    :leave => was_hard(sheet, year) and sheet.servant.is_under_notice
  }
}

// The names are just those of the servants who make this decision.
pub spec fn are_named(names: [Text], sheets: [Timesheet], year: Int, decision: Decision) -> Bool {
  every name: Text {
    names.has(name) == any sheet in sheets {
      sheet.servant.name == name and decides_to(decision, sheet, year)
    }
  }
}
