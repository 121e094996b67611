// A bell that has been rung, and the errand that answers it.
import ./chores { Chore }
import ./comforts { Comfort }
import ./house { Room, Spot }
import ./inventions { Invention }
import ./routes { Leg }

// A guest rings for a habit and expects it. A treat is something new that they're only trying.
// A machine rings when it needs repair, and a whim is a bell that the player has pulled.
pub type Cause = habit(Room, Comfort) | treat(Room, Comfort) | machine(Invention) | whim(Room)

pub data Bell { rung_at: Int, chore: Chore, cause: Cause }

// Where the servant is wanted.
pub fn Bell.spot(self) -> Spot {
  // The dispatcher's claims measure to this spot, so it has claims of its own.
  claim if @cause is :habit(room, _) | :treat(room, _) | :whim(room) {
    result
      == if @chore == :laundry { house.laundry } else { Spot { floor: room.floor, bay: room.bay } }
  }

  claim if @cause is :machine(_) { result == house.cellar }

  match @cause {
    :machine(_) => house.cellar
    _ if @chore == :laundry => house.laundry
    :habit(room, _) | :treat(room, _) | :whim(room) => room.spot()
  }
}

pub fn Bell.is_expected(self) -> Bool { @cause is :habit(_, _) }

pub fn Bell.is_expected_by(self, room: Room) -> Bool {
  @cause is :habit(caller, _) and caller == room
}

// A guest gives up after an hour. Laundry and repairs wait for two days, of sixteen hours each.
pub spec fn Bell.deadline(self) -> Int {
  @rung_at + (if @chore is :laundry | :repair { 2 * 16 * 60 } else { 60 })
}

pub fn Bell.gives_up_at(self) -> Int {
  claim result == @deadline()

  @rung_at + @chore.patience()
}

// An errand takes up the minutes from `starts` to just before `ends`.
pub data Errand { bell: Bell, starts: Int, ends: Int, from: Spot, to: Spot, legs: List<Leg> }

pub fn Errand.minutes(self) -> Int { @ends - @starts }

pub fn Errand.covers(self, minute: Int) -> Bool { @starts <= minute < @ends }

pub fn Errand.is_prompt(self) -> Bool { @starts - @bell.rung_at <= @bell.chore.grace() }

// Washing the towels doesn't count as bringing a bath.
pub fn Errand.brings(self, comfort: Comfort, room: Room) -> Bool {
  // The claims about learning rest on this. It has to be that room's bell, for that comfort's work.
  claim result == match @bell.cause {
    :habit(caller, wanted) | :treat(caller, wanted) =>
      caller == room and wanted == comfort and @bell.chore == wanted.chore
    else => false
  }

  is_for_it = @bell.cause == :habit(room, comfort) or @bell.cause == :treat(room, comfort)
  is_for_it and @bell.chore == comfort.chore
}
