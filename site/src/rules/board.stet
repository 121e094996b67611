// What the board of bells shows at a given minute of the week.
import ./bells { Bell }
import ./clock { minutes_a_day }
import ./house { Room }
import ./week { Week }

// A bell that's still ringing, or else the name of the servant who is seeing to it.
pub data Call { bell: Bell, answered_by: Text? }

pub fn Call.is_ringing(self) -> Bool { @answered_by is none }

// The unanswered bells come first, and the oldest of those is at the head.
pub fn calls_at(worked: Week, minute: Int) -> List<Call> {
  var calls = List<Call>()
  for bell in worked.missed {
    if bell.rung_at <= minute < bell.gives_up_at() { calls.push(Call { bell, answered_by: none }) }
  }

  for sheet in worked.sheets {
    for errand in sheet.errands {
      if not (errand.bell.rung_at <= minute < errand.ends) { continue }
      answered_by: Text? = if errand.covers(minute) { sheet.servant.name } else { none }
      calls.push(Call { bell: errand.bell, answered_by })
    }
  }

  calls.sorted_by(call => (not call.is_ringing(), call.bell.rung_at))
}

// Whether the guest in this room is losing their temper.
pub fn is_cross(room: Room, calls: [Call], minute: Int) -> Bool {
  // It's only ever over a habit of their own, or a bell that the player pulled for them.
  claim if result {
    any call in calls {
      call.is_ringing() and (call.bell.is_expected_by(room) or call.bell.cause == :whim(room))
    }
  }

  overdue = calls.filter(it => it.is_ringing() and minute - it.bell.rung_at > it.bell.chore.grace())
  overdue.any(call => call.bell.spot() == room.spot() and call.bell.cause is not :treat(_, _))
}

// The time on Monday, to the nearest ten minutes, when the most guests are kept waiting.
pub fn monday_rush(worked: Week) -> Int {
  rush = List.filled_by(minutes_a_day / 10, step => step * 10).max_by(minute => {
    upstairs = calls_at(worked, minute).filter(call => not call.bell.chore.is_below_stairs())
    (upstairs.count(call => call.is_ringing()), upstairs.size, -minute)
  })

  rush else 0
}
