// The staff as a whole: hiring, dismissing, shifts and days off.
import json { Json }
import ./cast
import ./chronicle
import ./clock { Weekday }
import ./comforts { Comfort }
import ./notice { Notices }
import ./shifts { Shift }
import ./staff { Role, Servant }
import ./timesheet { Timesheet }

part proofs/household

pub const attic_beds = 20

// `servants` is in the order of hiring, and so is `roll`, which names those who worked last year.
// `dismissed` has those on the roll who can still be taken back, with the latest last.
pub type Household {
  pub readonly servants: List<Servant>,
  pub readonly has_short_week: Bool,
  roll: List<Text>? = none,
  pub readonly dismissed: List<Servant> = [],
}
  claim @servants.size <= attic_beds
  // Whatever the house has promised, every servant gets.
  claim every servant in @servants { servant.has_second_day == @has_short_week }
  // The player picks out a servant by name, so no two have the same one.
  // allow(slow-guard): There are twenty at most.
  claim every later in 0..@servants.size {
    every earlier in 0..later { @servants[earlier].name != @servants[later].name }
  }
  // Only last year's staff can be taken back, and none of them twice.
  // allow(slow-guard): There are twenty at most.
  claim every gone in @dismissed {
    @roll is some(roll)
      and roll.has(gone.name)
      and every servant in @servants { servant.name != gone.name }
  }
  // However they're dismissed and taken back, they keep their places in the order of hiring.
  // allow(slow-guard): There are twenty at most.
  claim if @roll is some(roll) {
    every later in 0..@servants.size {
      every earlier in 0..later {
        seniority(@servants[earlier].name, roll) <= seniority(@servants[later].name, roll)
      }
    }
  }
  // Only closing a year changes who counts as last year's staff.
  claim every method except [close_year] { @last_years_staff() == old @last_years_staff() }

pub Household is Json

// A game that was saved before there were shifts has no roll, and whoever is on its staff counts as
// last year's. So the roll is read only here, and is written down before anyone comes or goes.
fn Household.last_years_staff(self) -> List<Text> { @roll else names_of(@servants) }

fn Household.write_down_roll(edit self) { @roll = @last_years_staff() }

pub fn Household.new(roles: [Role]) -> Household {
  var household = Household { servants: [], has_short_week: false, roll: some([]) }
  for role in roles { household.hire(role) }
  household
}

pub fn Household.is_full(self) -> Bool { @servants.size >= attic_beds }

pub fn Household.count(self, role: Role) -> Int { @servants.count(servant => servant.role == role) }

// Someone has to do that work, and be on duty for some of the hours when it's rung for. Laundry
// waits for whoever comes on, so any shift will do.
pub fn Household.can_provide(self, comfort: Comfort) -> Bool {
  claim result == any servant in @servants {
    is_there = any hour in comfort.from..comfort.to {
      shifts.fits(servant.shift, (hour - 6) * 60, 60)
    }

    staff.can_do(servant.role, comfort.chore) and (comfort.chore == :laundry or is_there)
  }

  @servants.any(
    servant => staff.can_do(servant.role, comfort.chore)
      and (comfort.chore == :laundry or servant.shift.overlaps(comfort.from, comfort.to))
  )
}

fn names_of(servants: [Servant]) -> List<Text> { servants.map(servant => servant.name) }

// Last year's staff rank as they were hired, and every new hand comes after them.
fn seniority(name: Str, roll: [Text]) -> Int { roll.find(name) else roll.size }

// What's owed for this year's new hands. It's only for those who are still here.
pub fn Household.agency_fees(self, year: Int) -> Int {
  roll = @last_years_staff()
  @servants.sum(servant => if roll.has(servant.name) {
    0
  } else {
    chronicle.agency_fee(servant.role, year)
  })
}

pub fn Household.wages(self, year: Int) -> Int {
  @servants.sum(servant => chronicle.pay(servant, year)) + @agency_fees(year)
}

// Who would come back, if someone were hired for this role now.
pub fn Household.next_to_return(self, role: Role) -> Servant? {
  @dismissed.last_where(servant => servant.role == role)
}

pub fn Household.hire(edit self, role: Role) {
  claim @has_short_week == old @has_short_week
  claim if old @is_full() { identical(self, old self) }

  // Those who were here already keep their order, their shifts and their days off. So does whoever
  // comes back, and the type's claims put them in their old place.
  claim if not old @is_full() and old @next_to_return(role) is some(back) {
    @dismissed == (old @dismissed).filter(servant => servant.name != back.name)
      and any place in 0..@servants.size {
        @servants[place] == Servant { ..back, has_second_day: @has_short_week }
          and @servants[..place] + @servants[place + 1..] == old @servants
      }
  }

  // Anyone else is a new hand, who didn't work here last year.
  claim if old @next_to_return(role) is none {
    @dismissed == old @dismissed
      and (@servants == old @servants
        or (@servants.last() is some(hired)
          and hired.role == role
          and hired.shift == :all_day
          and not hired.is_under_notice
          and not @last_years_staff().has(hired.name)
          and @servants == old @servants + [hired]))
  }

  if @is_full() { return }
  @write_down_roll()
  roll = @last_years_staff()
  if @next_to_return(role) is some(back) {
    place = @servants.find_where(it => seniority(it.name, roll) > seniority(back.name, roll))
      else @servants.size
    @servants.insert(place, Servant { ..back, has_second_day: @has_short_week })
    @dismissed.retain(servant => servant.name != back.name)
  } else {
    name = cast.applicant(role, names_of(@servants) + roll) else return
    @servants.push(Servant {
      name,
      role,
      day_off: @quietest_day(role),
      has_second_day: @has_short_week,
    })
  }
}

// The day on which the fewest of the same role are away, and then the fewest of all. On a five-day
// week, the day after it counts too.
fn Household.quietest_day(self, role: Role) -> Weekday {
  quietest = Weekday.all.reversed().min_by(day => {
    var away = @away_on(day)
    if @has_short_week { away.append(@away_on(day.next())) }
    (away.count(servant => servant.role == role), away.size)
  })

  quietest else :sunday
}

fn Household.away_on(self, day: Weekday) -> List<Servant> {
  @servants.filter(servant => servant.is_off_on(day))
}

pub fn Household.dismiss(edit self, name: Str) {
  // Nobody else leaves, and those who stay keep their days off.
  claim @has_short_week == old @has_short_week
  claim every servant: Servant {
    @servants.has(servant) == ((old @servants).has(servant) and servant.name != name)
  }

  // One of last year's staff is kept just as they were, and a new hand is forgotten.
  claim @dismissed
    == old @dismissed
      + (old @servants).filter(servant => servant.name == name and @last_years_staff().has(name))

  @write_down_roll()
  roll = @last_years_staff()
  @dismissed.extend(@servants.filter(servant => servant.name == name and roll.has(name)))
  @servants.retain(servant => servant.name != name)
}

pub fn Household.close_year(edit self, notices: Notices) {
  claim @has_short_week == old @has_short_week and @dismissed.is_empty()
  claim @last_years_staff() == (old @servants).map(servant => servant.name)
  claim @servants == staying_on(old @servants, notices)

  @roll = names_of(@servants)
  @dismissed = []
  @servants = @servants
    .filter(servant => not notices.left.has(servant.name))
    .map(servant => Servant { ..servant, is_under_notice: notices.given.has(servant.name) })
}

spec fn staying_on(servants: [Servant], notices: Notices) -> [Servant] {
  servants
    .filter(servant => not notices.left.has(servant.name))
    .map(servant => Servant { ..servant, is_under_notice: notices.given.has(servant.name) })
}

// Just those leave whose year was hard while they were under notice. The rest keep their order,
// shifts and days off, and are under notice just if this year was hard for them.
pub spec fn staff_after(sheets: [Timesheet], year: Int) -> [Servant] {
  sheets
    .filter(sheet => not (notice.was_hard(sheet, year) and sheet.servant.is_under_notice))
    .map(sheet => Servant { ..sheet.servant, is_under_notice: notice.was_hard(sheet, year) })
}

pub fn Household.set_day_off(edit self, name: Str, day: Weekday) {
  claim @dismissed == old @dismissed and @roll == old @roll

  // The day that the player chose is the one that's honored, and nobody else's is moved.
  claim @servants.size == (old @servants).size and every i, before in old @servants {
    @servants[i]
      == Servant { ..before, day_off: if before.name == name { day } else { before.day_off } }
  }

  @servants = @with_one_changed(name, servant => Servant { ..servant, day_off: day })
}

pub fn Household.set_shift(edit self, name: Str, shift: Shift) {
  claim @dismissed == old @dismissed and @roll == old @roll

  // The shift that the player chose is the one that's worked, and nobody else's is changed.
  claim @servants.size == (old @servants).size and every i, before in old @servants {
    @servants[i]
      == Servant { ..before, shift: if before.name == name { shift } else { before.shift } }
  }

  @servants = @with_one_changed(name, servant => Servant { ..servant, shift })
}

fn Household.with_one_changed(self, name: Str, change: fn(Servant) -> Servant) -> List<Servant> {
  @servants.map(servant => if servant.name == name { change(servant) } else { servant })
}

pub fn Household.set_short_week(edit self, is_short: Bool) {
  claim @has_short_week == is_short and @dismissed == old @dismissed and @roll == old @roll
  claim @servants.size == (old @servants).size and every i, before in old @servants {
    @servants[i] == Servant { ..before, has_second_day: is_short }
  }

  @servants = @servants.map(servant => Servant { ..servant, has_second_day: is_short })
  @has_short_week = is_short
}
