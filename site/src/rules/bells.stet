// A bell that has been rung, and the errand that answers it.
import ./chores { Chore }
import ./comforts { Comfort }
import ./house { Room, Spot }
import ./inventions { Invention }
import ./routes { Leg }

// A guest rings for a habit and expects it. A treat is something new that they're only trying.
// A machine rings when it needs repair, and a whim is a bell that the player has pulled.
pub type Cause = habit(Room, Comfort) | treat(Room, Comfort) | machine(Invention) | whim(Room)

pub data Bell { rung_at: Int, chore: Chore, cause: Cause }

// Where the servant is wanted.
pub fn Bell.spot(self) -> Spot {
  match @cause {
    :machine(_) => house.cellar
    _ if @chore == :laundry => house.laundry
    :habit(room, _) | :treat(room, _) | :whim(room) => room.spot()
  }
}

pub fn Bell.gives_up_at(self) -> Int { @rung_at + @chore.patience() }

// An errand takes up the minutes from `starts` to just before `ends`.
pub data Errand { bell: Bell, starts: Int, ends: Int, from: Spot, to: Spot, legs: List<Leg> }

pub fn Errand.minutes(self) -> Int { @ends - @starts }

pub fn Errand.covers(self, minute: Int) -> Bool { @starts <= minute < @ends }

pub fn Errand.is_prompt(self) -> Bool { @starts - @bell.rung_at <= @bell.chore.grace() }
