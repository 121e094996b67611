// What the board of bells shows at a given minute of the week.
import ./bells { Bell }
import ./week { Week }

// A bell that's still ringing, or else the name of the servant who is seeing to it.
pub data Call { bell: Bell, answered_by: Text? }

pub fn Call.is_ringing(self) -> Bool { @answered_by is none }

// The unanswered bells come first, and the oldest of those is at the head.
pub fn calls_at(worked: Week, minute: Int) -> List<Call> {
  var calls = List<Call>()
  for bell in worked.missed {
    if bell.rung_at <= minute < bell.gives_up_at() { calls.push(Call { bell, answered_by: none }) }
  }

  for sheet in worked.sheets {
    for errand in sheet.errands {
      if not (errand.bell.rung_at <= minute < errand.ends) { continue }
      answered_by: Text? = if errand.covers(minute) { sheet.servant.name } else { none }
      calls.push(Call { bell: errand.bell, answered_by })
    }
  }

  calls.sorted_by(call => (not call.is_ringing(), call.bell.rung_at))
}
