// The whole game: the house as it's planned for this year, and the years that are in the books.
import json { Json }
import ./accounts { Books, Year }
import ./bells { Bell, Errand }
import ./calls
import ./cast
import ./chronicle { first_year, last_year }
import ./comforts { Comfort }
import ./guests { Goodwill, Guest }
import ./hours
import ./house { Room }
import ./household { Household }
import ./inventions { Invention, prerequisite }
import ./notice
import ./week { Week }

pub const inheritance = 600
pub const overdraft_limit = 1000

// In shillings a night.
pub const lowest_fee = 5
pub const highest_fee = 60
pub type Fee = Int where lowest_fee <= it <= highest_fee

// What's `ordered` is at work already, but can be sent back until the year's books are closed.
// `brochure` is the comfort that the house boasts of this year.
// `restarts` tells this game from the one before it, which may be alike in every other way.
pub type Estate {
  pub fee: Fee,
  pub household: Household,
  pub readonly cash: Int,
  pub readonly owned: List<Invention>,
  pub readonly ordered: List<Invention>,
  pub readonly courtesies: List<Comfort>,
  pub readonly regulars: List<Guest>,
  pub readonly years: List<Year>,
  pub readonly restarts: Int = 0,
  pub readonly brochure: Comfort? = none,
}
  // Every pound is accounted for.
  claim @cash
    == inheritance + @years.sum(
      year => year.books.fees - year.books.wages - year.books.upkeep - year.books.purchases
    )
  claim @years.size <= last_year - first_year + 1
  // Each room has just one regular, so nobody can ring on the strength of another's habits.
  claim @regulars.size == Room.all.size and every i, guest in @regulars { Int(guest.room) == i }
  // Nothing is ever on order that the cash won't cover.
  claim @ordered.is_empty() or @ordered.sum(invention => invention.price) <= @cash
  // The house boasts only of what's on offer.
  claim if @brochure is some(comfort) {
    @courtesies.has(comfort) or any invention in @owned + @ordered { invention.teaches == comfort }
  }

pub Estate is Json

pub fn Estate.new() -> Estate {
  Estate {
    fee: 10,
    household: Household([:maid, :maid, :maid, :footman, :laundress, :odd_man]),
    cash: inheritance,
    owned: [],
    ordered: [],
    courtesies: [],
    regulars: Room.all.map(
      room => Guest(cast.regular(room, first_year), room, guests.neutral_goodwill)
    ),
    years: [],
  }
}

pub fn Estate.start_again(edit self) {
  claim @restarts != old @restarts and Estate { ..self, restarts: 0 } == Estate()

  self = Estate { ..Estate(), restarts: @restarts + 1 }
}

pub fn Estate.year(self) -> Int { first_year + @years.size }

pub fn bank_forecloses(cash: Int) -> Bool { cash < -overdraft_limit }

pub fn Estate.is_foreclosed(self) -> Bool { bank_forecloses(@cash) }

pub fn Estate.is_over(self) -> Bool { @year() > last_year or @is_foreclosed() }

pub fn Estate.fitted(self) -> List<Invention> { @owned + @ordered }

// What's left to spend once this year's orders are paid for.
pub fn Estate.in_hand(self) -> Int { @cash - @ordered.sum(invention => invention.price) }

// What there will be once this year has gone into the books.
pub fn Estate.cash_after(self, year: Year) -> Int {
  @cash + year.books.profit() - year.books.purchases
}

pub fn Estate.reputation(self) -> Goodwill { reputation_among(@regulars) }

fn reputation_among(regulars: [Guest]) -> Goodwill {
  (regulars.sum(guest => guest.goodwill) / max(regulars.size, 1)).clamp(0, 100)
}

pub type Obstacle = already_fitted | not_invented | needs(Invention) | short_by(Int)

pub fn Estate.obstacle_to(self, invention: Invention) -> Obstacle? {
  if @fitted().has(invention) { return :already_fitted }
  if invention.year > @year() { return :not_invented }
  if prerequisite(invention) is some(needed) and not @fitted().has(needed) { return :needs(needed) }
  if invention.price > @in_hand() { return :short_by(invention.price - @in_hand()) }
  none
}

pub fn Estate.order(edit self, invention: Invention) {
  // Nothing is bought on credit.
  claim @ordered == old @ordered or @in_hand() >= 0
  claim @ordered
    == old @ordered + (if old @obstacle_to(invention) is none { [invention] } else { [] })
  claim @brochure == old @brochure

  if @obstacle_to(invention) is none { @ordered.push(invention) }
}

// Anything that was ordered on the strength of this invention goes back with it.
pub fn Estate.cancel_order(edit self, invention: Invention) {
  claim @brochure == if_on_offer(old @brochure, @on_offer())

  others = @ordered.filter(other => other != invention)

  // The boast is set aside while the offer changes, and is refused if its comfort has gone.
  boasted = @brochure.take()
  @ordered = []
  for other in others { @order(other) }
  @set_brochure(boasted)
}

pub fn Estate.set_offered(edit self, courtesy: Comfort, is_offered: Bool) {
  claim @brochure == if_on_offer(old @brochure, @on_offer())

  boasted = @brochure.take()
  @courtesies =
    comforts.courtesies.filter(it => if it == courtesy { is_offered } else { @courtesies.has(it) })
  @set_brochure(boasted)
}

pub fn Estate.on_offer(self) -> List<Comfort> {
  @courtesies + @fitted().map(invention => invention.teaches)
}

// A comfort that isn't on offer is refused.
pub fn Estate.set_brochure(edit self, choice: Comfort?) {
  claim @brochure == if choice == if_on_offer(choice, @on_offer()) { choice } else { old @brochure }
  claim self == Estate { ..old self, brochure: @brochure }

  if choice is some(comfort) and not @on_offer().has(comfort) { return }
  @brochure = choice
}

spec fn if_on_offer(brochure: Comfort?, on_offer: [Comfort]) -> Comfort? {
  if brochure is some(comfort) and on_offer.has(comfort) { brochure } else { none }
}

// Nobody pays for a comfort that none of the staff can provide.
pub fn Estate.most_paid_by(self, guest: Guest) -> Int {
  provided = @on_offer().filter(comfort => @household.can_provide(comfort))
  guest.would_pay(provided, chronicle.prosperity(@year()), brochure: @brochure)
}

// A brochure gets nothing from a guest who already takes its comfort for granted, or from anyone
// if the staff can't provide it.
pub proof fn empty_boasts_earn_nothing(estate: Estate, guest: Guest) {
  spec without = Estate { ..estate, brochure: none }.most_paid_by(guest)
  claim if estate.brochure is some(comfort)
      and (guest.habit(comfort) == 3 or not estate.household.can_provide(comfort)) {
    estate.most_paid_by(guest) == without
  }
}

// A regular comes if the house is open, and worth its fee to them this year.
fn Estate.is_staying(self, guest: Guest) -> Bool { not @is_over() and @most_paid_by(guest) >= @fee }

pub fn Estate.staying(self) -> List<Guest> { @regulars.filter(guest => @is_staying(guest)) }

pub fn Estate.bells(self) -> List<Bell> {
  // A bell that's expected to be answered is for a comfort that the guest in that room has had.
  claim every bell in result {
    if bell.cause is :habit(room, comfort) {
      any guest in @regulars { guest.room == room and guest.has_experienced(comfort) }
    }
  }

  // And whoever rings is staying this year, and asks for a habit or for something that's on offer.
  claim every bell in result {
    bell.cause is :machine(_)
      or any guest in @staying() { calls.is_reasonable(bell, guest, @on_offer()) }
  }

  // Of those that are equally old, the week answers first whichever is first here.
  claim calls.are_in_order(result, @owned + @ordered)

  if @is_over() { return [] }
  (on_offer, year) = (@on_offer(), @year())
  proof calls.year_is_in_order(@staying(), on_offer, @fitted(), year)
  @staying().flat_map(guest => calls.of_guest(guest, on_offer, year))
    + @fitted().flat_map(invention => calls.of_machine(invention, year))
}

pub fn Estate.run_week(self) -> Week {
  // It's this year's staff and bells, with the inventions that are owned and those on order.
  claim result == week.run(@household.servants, @bells(), @owned + @ordered)

  week.run(@household.servants, @bells(), @fitted())
}

// How the year will go into the books, given its week.
pub fn Estate.outlook(self, worked: Week) -> Year {
  // The chart's hours are those of the whole staff.
  claim result.hours == hours.tally(worked.sheets)
  claim result.notices == notice.of_year(worked.sheets, @year())
  claim result.visitors == @staying().map(guest => guest.name)

  errands = worked.errands()
  after = @regulars_after(errands, worked.missed)
  Year {
    number: @year(),
    fee: @fee,
    guests: @staying().size,
    servants: @household.servants.size,
    had_short_week: @household.has_short_week,
    books: @books(worked),
    service: guests.service_for_all(errands, worked.missed),
    hours: hours.tally(worked.sheets),
    reputation: reputation_among(after),
    bought: @ordered,
    learned: Comfort.all.filter(
      comfort => is_known(comfort, after) and not is_known(comfort, @regulars)
    ),
    visitors: @staying().map(guest => guest.name),
    notices: notice.of_year(worked.sheets, @year()),
  }
}

fn is_known(comfort: Comfort, regulars: [Guest]) -> Bool {
  regulars.any(guest => guest.has_experienced(comfort))
}

fn Estate.books(self, worked: Week) -> Books {
  staying = @staying().size
  running = @fitted().sum(invention => invention.running_cost())
  call_outs = worked.missed.count(bell => bell.chore == :repair) * accounts.cost_of_missed_repair
  printing = if @brochure is none { 0 } else { accounts.cost_of_brochure }
  Books {
    fees: accounts.takings(@fee, staying),
    wages: @household.wages(@year()),
    upkeep: chronicle.rates(@year())
      + staying * accounts.board_per_guest
      + running
      + call_outs
      + printing,
    purchases: @ordered.sum(invention => invention.price),
  }
}

fn Estate.regulars_after(self, errands: [Errand], missed: [Bell]) -> List<Guest> {
  claim result.size == @regulars.size
  claim every index, guest in result { learned_only_from(errands, guest, @regulars[index]) }
  claim every index, guest in result { @is_a_year_on(guest, @regulars[index], errands, missed) }

  @regulars.map(guest => {
    var changed = guest
    if @is_staying(guest) {
      changed.remember_stay(errands, missed)
      if @brochure is some(comfort) { changed.take_for_granted(comfort) }
    } else {
      changed.stay_away()
    }

    changed
  })
}

// A stay grows the habits that were brought, settles the brochure's if the guest has ever had it,
// and takes goodwill halfway to its marks. A year away changes no habit, and takes goodwill a third
// of the way back to 70, whatever the service was.
spec fn Estate.is_a_year_on(
  self,
  now: Guest,
  before: Guest,
  errands: [Errand],
  missed: [Bell],
) -> Bool {
  if now.name != before.name or now.room != before.room { return false }
  if @most_paid_by(before) < @fee or @is_over() {
    return now.enjoyed == before.enjoyed and now.goodwill == (2 * before.goodwill + 70 + 1) / 3
  }

  marks = guests.service_for(before.room, errands, missed).marks()
  now.goodwill == (before.goodwill + marks + 1) / 2 and every comfort: Comfort {
    is_brought = errands.any(errand => errand.brings(comfort, before.room))
    is_settled = @brochure == comfort and (is_brought or before.has_experienced(comfort))
    now.habit(comfort)
      == if is_settled { 3 } else { min(before.habit(comfort) + Int(is_brought), 3) }
  }
}

// Whatever the guest has experienced now, they had before or were brought on one of these errands.
spec fn learned_only_from(errands: [Errand], now: Guest, before: Guest) -> Bool {
  every comfort: Comfort {
    if now.has_experienced(comfort) {
      before.has_experienced(comfort) or errands.any(errand => errand.brings(comfort, before.room))
    }
  }
}

pub fn Estate.close_year(edit self) {
  claim if old @is_over() { identical(self, old self) }

  // The year that goes into the books is the one that the outlook showed.
  claim if not old @is_over() { @years == old @years + [old @outlook(@run_week())] }

  claim if not old @is_over() { @owned == old @owned + old @ordered and @ordered.is_empty() }
  claim if not old @is_over() { @brochure is none }

  // The rest of the plan carries over.
  claim @fee == old @fee and @courtesies == old @courtesies
  claim @household.has_short_week == old @household.has_short_week

  // Who stays, and who is under notice, follows from the loads of the planned week.
  claim if not old @is_over() {
    @household.servants == household.staff_after(old @run_week().sheets, old @year())
  }

  // Nobody goes without warning, and nobody stays whom the outlook said would go.
  claim if not old @is_over() {
    warned = (old @outlook(@run_week())).notices
    every before in old @household.servants {
      warned.left.has(before.name) == not @household.servants.any(it => it.name == before.name)
    }
  }

  // Each room has the same guest a year on, or else a newcomer who has only heard of the house.
  claim if not old @is_over() {
    planned = old @run_week()
    every index, guest in @regulars {
      before = (old @regulars)[index]
      if guest.name == before.name {
        (old self).is_a_year_on(guest, before, planned.errands(), planned.missed)
      } else {
        guest.enjoyed.is_empty() and guest.goodwill == @years.last()?.reputation
      }
    }
  }

  // Guests learn only from the errands of the week that was planned.
  claim every index, guest in @regulars {
    learned_only_from(old @run_week().errands(), guest, (old @regulars)[index])
  }

  if @is_over() { return }
  worked = @run_week()
  year = @outlook(worked)
  @regulars = @regulars_after(worked.errands(), worked.missed).map(guest => successor(guest, year))
  proof household.notices_reach_their_servants(@household, worked.sheets, @year(), year.notices)
  @household.close_year(year.notices)
  @brochure = none
  @owned = @fitted()
  @ordered = []
  @cash = @cash_after(year)
  @years.push(year)
}

// Whoever has this guest's room next year. A newcomer knows the house only by its reputation.
fn successor(guest: Guest, year: Year) -> Guest {
  claim every comfort: Comfort {
    if result.has_experienced(comfort) { guest.has_experienced(comfort) }
  }

  claim result.room == guest.room
  claim if result.name == guest.name {
    result == guest
  } else {
    result.enjoyed.is_empty() and result.goodwill == year.reputation
  }

  name = cast.regular(guest.room, min(year.number + 1, last_year))
  if name == guest.name { guest } else { Guest(name, guest.room, year.reputation) }
}

// How many of the regulars have come to expect this.
pub fn Estate.expecting(self, comfort: Comfort) -> Int {
  @regulars.count(guest => guest.has_experienced(comfort))
}
