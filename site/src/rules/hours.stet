// Where a week's working minutes went, and how many the inventions saved.
import json { Json }
import ./bells { Bell, Errand }
import ./comforts { Comfort }
import ./routes
import ./timesheet { Timesheet, minutes_on_duty }

pub table Use  | label: Str {
  old_errands  | "The errands of 1890"
  more_often   | "Old chores, more often"
  more_laundry | "Extra laundry"
  new_comforts | "New comforts"
  machines     | "Minding the machines"
  courtesies   | "Courtesies"
  waiting      | "Waiting for a bell"
}

// All in minutes, until they're rounded. `by_hand` is how long the old errands would have taken
// with no inventions. A year that was closed before courtesies had a band has them in
// `new_comforts`.
pub data Hours {
  old_errands: Int = 0,
  more_often: Int = 0,
  more_laundry: Int = 0,
  new_comforts: Int = 0,
  machines: Int = 0,
  courtesies: Int = 0,
  waiting: Int = 0,
  by_hand: Int = 0,
}

pub Hours is Json

pub fn Hours.spent_on(self, use: Use) -> Int {
  match use {
    :old_errands => @old_errands
    :more_often => @more_often
    :more_laundry => @more_laundry
    :new_comforts => @new_comforts
    :machines => @machines
    :courtesies => @courtesies
    :waiting => @waiting
  }
}

pub fn Hours.saved(self) -> Int { @by_hand - @old_errands }

// The work that nobody asked for in 1890, apart from the courtesies, which no invention brought.
pub fn Hours.added(self) -> Int { @more_often + @more_laundry + @new_comforts + @machines }

// What's left of the saving. It's negative when there's more work than there was before.
pub fn Hours.spared(self) -> Int { @saved() - @added() }

// The same figures in whole hours. Whatever is worked out from these adds up as it's printed.
pub fn Hours.rounded(self) -> Hours {
  Hours {
    old_errands: whole_hours(@old_errands),
    more_often: whole_hours(@more_often),
    more_laundry: whole_hours(@more_laundry),
    new_comforts: whole_hours(@new_comforts),
    machines: whole_hours(@machines),
    courtesies: whole_hours(@courtesies),
    waiting: whole_hours(@waiting),
    by_hand: whole_hours(@by_hand),
  }
}

fn whole_hours(minutes: Int) -> Int { (minutes + 30) / 60 }

// Whether it's a treat or a habit, and whether or not it's still on offer.
spec fn is_courtesy(bell: Bell) -> Bool {
  bell.cause is :habit(_, comfort) | :treat(_, comfort)
    and comfort is :flowers | :boots | :newspaper | :lapdogs
}

// A repair, a bell that the player pulled, or a comfort that an invention teaches.
spec fn is_new_work(bell: Bell) -> Bool {
  match bell.cause {
    :habit(_, comfort) | :treat(_, comfort) => comfort.origin == :novelty
    :machine(_) | :whim(_) => true
  }
}

spec fn minutes_of_courtesies(errands: [Errand]) -> Int {
  errands.sum(it => if is_courtesy(it.bell) { it.ends - it.starts } else { 0 })
}

spec fn minutes_of_new_work(errands: [Errand]) -> Int {
  errands.sum(it => if is_new_work(it.bell) { it.ends - it.starts } else { 0 })
}

pub fn use_of(bell: Bell) -> Use {
  claim result != :waiting
  claim (result == :courtesies) == is_courtesy(bell)

  match bell.cause {
    :machine(_) => :machines
    :whim(_) => :new_comforts
    :habit(_, comfort) | :treat(_, comfort) if comfort.origin == :old => :old_errands
    :habit(_, comfort) | :treat(_, comfort) if comfort.origin == :courtesy => :courtesies
    _ if bell.chore == :laundry => :more_laundry
    _ if Comfort.all.any(it => it.origin == :old and it.chore == bell.chore) => :more_often
    else => :new_comforts
  }
}

pub fn tally(sheets: [Timesheet]) -> Hours {
  // Every minute on duty is counted once.
  claim total(result) == sheets.sum(sheet => minutes_on_duty(sheet.servant, sheet.free_at))

  // The courtesies' band has all of their minutes and no others, and none counts as new work.
  claim result.courtesies == sheets.sum(sheet => minutes_of_courtesies(sheet.errands))
  claim result.added() == sheets.sum(sheet => minutes_of_new_work(sheet.errands))

  var hours = Hours {}
  for sheet in sheets { hours.add_sheet(sheet) }

  hours
}

spec fn total(hours: Hours) -> Int {
  hours.old_errands
    + hours.more_often
    + hours.more_laundry
    + hours.new_comforts
    + hours.machines
    + hours.courtesies
    + hours.waiting
}

spec fn new_work(hours: Hours) -> Int {
  hours.more_often + hours.more_laundry + hours.new_comforts + hours.machines
}

fn Hours.add_sheet(edit self, sheet: Timesheet) {
  claim total(self) == total(old self) + minutes_on_duty(sheet.servant, sheet.free_at)
  claim @courtesies == old @courtesies + minutes_of_courtesies(sheet.errands)
  claim new_work(self) == new_work(old self) + minutes_of_new_work(sheet.errands)

  for index, errand in sheet.errands {
    invariant total(self) == total(old self) + sheet.errands[..index].sum(it => it.ends - it.starts)
    invariant @courtesies == old @courtesies + minutes_of_courtesies(sheet.errands[..index])
    invariant new_work(self) == new_work(old self) + minutes_of_new_work(sheet.errands[..index])

    use = use_of(errand.bell)
    @add(use, errand.minutes())
    if use == :old_errands { @by_hand += minutes_by_hand(errand) }
  }

  @add(:waiting, sheet.waited)
}

fn Hours.add(edit self, use: Use, minutes: Int) {
  match use {
    :old_errands => @old_errands += minutes
    :more_often => @more_often += minutes
    :more_laundry => @more_laundry += minutes
    :new_comforts => @new_comforts += minutes
    :machines => @machines += minutes
    :courtesies => @courtesies += minutes
    :waiting => @waiting += minutes
  }
}

// The same errand, begun from the same spot, in the house as it was in 1890.
fn minutes_by_hand(errand: Errand) -> Int {
  routes.minutes_of(routes.route(errand.from, errand.bell.spot(), errand.bell.chore, []))
}
