// The regular guests: what each has experienced, thinks of the house, and will pay.
import json { Json }
import ./bells { Bell, Errand }
import ./chronicle
import ./clock
import ./comforts { Comfort }
import ./house { Room }

// A comfort that has been enjoyed in this many years is a settled habit.
pub const years_to_settle = 3

// What a usual purse will pay for a bare room, in pence a night.
const room_worth = 144

// What guests think of a house that they haven't seen lately.
pub const neutral_goodwill = 70

pub type Goodwill = Int where 0 <= it <= 100

// `enjoyed` has a comfort once for each year in which it was brought, until it has settled. A
// brochure makes up the years that are missing.
pub type Guest {
  pub readonly name: Text,
  pub readonly room: Room,
  pub readonly goodwill: Goodwill,
  pub readonly enjoyed: List<Comfort>,
}

pub Guest is Json

pub fn Guest.new(name: Str, room: Room, goodwill: Goodwill) -> Guest {
  claim every comfort: Comfort { result.has_experienced(comfort) == (comfort.origin == :old) }
  claim result.name == name and result.room == room and result.goodwill == goodwill

  Guest { name, room, goodwill, enjoyed: [] }
}

pub fn Guest.has_experienced(self, comfort: Comfort) -> Bool {
  claim result == (comfort.origin == :old or @enjoyed.count_of(comfort) > 0)

  comfort.origin == :old or @enjoyed.has(comfort)
}

// How far a habit has grown, from 0 to `years_to_settle`.
pub fn Guest.habit(self, comfort: Comfort) -> Int {
  claim result == if comfort.origin == :old { 3 } else { min(@enjoyed.count_of(comfort), 3) }

  if comfort.origin == :old { return years_to_settle }
  min(@enjoyed.count(it => it == comfort), years_to_settle)
}

// The comforts that the guest has learned to expect here.
pub fn Guest.learned(self) -> List<Comfort> { Comfort.all.filter(comfort => @enjoyed.has(comfort)) }

// A comfort that's taken for granted is worth only half as much as one that's still new. The
// brochure doubles just the new.
fn Guest.worth_of(self, comfort: Comfort, brochure: Comfort?) -> Int {
  claim if @habit(comfort) == 3 {
    result == comfort.worth / 2
  } else {
    result == comfort.worth * (1 + Int(brochure == comfort))
  }

  if @habit(comfort) >= years_to_settle { return comfort.worth / 2 }
  if brochure == comfort { 2 * comfort.worth } else { comfort.worth }
}

// In shillings a night. A comfort that's been withdrawn is still rung for, but isn't paid for.
pub fn Guest.would_pay(
  self,
  on_offer: [Comfort],
  prosperity: Int = 100,
  brochure: Comfort? = none,
) -> Int {
  extras = on_offer.sum(comfort => @worth_of(comfort, brochure))
  pence = (room_worth + extras) * @room.purse * (40 + @goodwill) / (100 * 120)
  pence * prosperity / 100 / 12
}

// However a guest feels, and in any year, a boast never lowers what they'll pay.
pub proof fn brochure_puts_nobody_off(
  guest: Guest,
  on_offer: [Comfort],
  year: Int,
  boast: Comfort,
) {
  spec prosperity = chronicle.prosperity(year)
  claim guest.would_pay(on_offer, prosperity, brochure: boast)
    >= guest.would_pay(on_offer, prosperity)
}

// How some of a week's bells were answered.
pub data Service { prompt: Int = 0, late: Int = 0, missed: Int = 0 }

pub fn count_service(errands: [Errand], missed: [Bell], is_counted: fn(Bell) -> Bool) -> Service {
  var service = Service { missed: missed.count(is_counted) }
  for errand in errands {
    if not is_counted(errand.bell) { continue }
    if errand.is_prompt() { service.prompt += 1 } else { service.late += 1 }
  }

  service
}

spec fn is_habit_of(room: Room, bell: Bell) -> Bool {
  any comfort: Comfort { bell.cause == :habit(room, comfort) }
}

pub fn service_for(room: Room, errands: [Errand], missed: [Bell]) -> Service {
  // Only this room's habits count, so a missed treat is never held against the house.
  claim result.missed == missed.count(bell => is_habit_of(room, bell))
  claim result.prompt + result.late == errands.count(errand => is_habit_of(room, errand.bell))

  count_service(errands, missed, bell => bell.is_expected_by(room))
}

// The same for all the rooms. So this too leaves out treats, repairs and the player's own bells.
pub fn service_for_all(errands: [Errand], missed: [Bell]) -> Service {
  count_service(errands, missed, bell => bell.is_expected())
}

// The part of that which was rung in this hour of any day.
pub fn service_at(hour: Int, errands: [Errand], missed: [Bell]) -> Service {
  count_service(errands, missed, bell => bell.is_expected() and clock.hour_of(bell.rung_at) == hour)
}

pub fn Service.bells(self) -> Int { @prompt + @late + @missed }

// A late answer earns less than half marks, and a bell that's never answered undoes a prompt one.
pub fn Service.marks(self) -> Goodwill {
  if @bells() <= 0 { return neutral_goodwill }
  ((100 * @prompt + 40 * @late - 100 * @missed) / @bells()).clamp(0, 100)
}

// This is the only way for a guest to learn a comfort: a servant has to have brought it to them.
pub fn Guest.remember_stay(edit self, errands: [Errand], missed: [Bell]) {
  claim @name == old @name and @room == old @room
  claim every comfort: Comfort {
    @has_experienced(comfort)
      == (old @has_experienced(comfort) or errands.any(errand => errand.brings(comfort, @room)))
  }

  // A habit grows by a year for each stay in which it's brought, and is settled after three.
  claim every comfort: Comfort {
    is_brought = errands.any(errand => errand.brings(comfort, @room))
    @habit(comfort) == min(old @habit(comfort) + Int(is_brought), 3)
  }

  // Goodwill goes halfway to the marks for this stay.
  claim @goodwill == (old @goodwill + service_for(@room, errands, missed).marks() + 1) / 2

  // No comfort is listed twice, so none grows by more than a year.
  prove every comfort: Comfort { Comfort.all.count_of(comfort) == 1 }

  brought = Comfort.all.filter(comfort => errands.any(errand => errand.brings(comfort, @room)))
  @enjoyed.extend(brought.filter(comfort => @habit(comfort) < years_to_settle))
  @goodwill = (@goodwill + service_for(@room, errands, missed).marks() + 1) / 2
}

// A brochure settles a habit at once. It can't start one, so a guest who has only read of the
// comfort still doesn't expect it.
pub fn Guest.take_for_granted(edit self, comfort: Comfort) {
  claim @name == old @name and @room == old @room and @goodwill == old @goodwill
  claim every other: Comfort { @has_experienced(other) == old @has_experienced(other) }
  claim every other: Comfort {
    @habit(other)
      == if other == comfort and @has_experienced(comfort) { 3 } else { old @habit(other) }
  }

  if not @has_experienced(comfort) { return }
  @enjoyed.extend(List.filled(years_to_settle - @habit(comfort), comfort))
}

// Feelings fade in a year away, but habits don't.
pub fn Guest.stay_away(edit self) {
  claim @enjoyed == old @enjoyed and @room == old @room

  @goodwill = (2 * @goodwill + neutral_goodwill + 1) / 3
}
