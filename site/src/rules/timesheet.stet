// One servant's week: every working minute belongs to one errand or to waiting.
import ./bells { Errand }
import ./clock { minutes_a_day }
import ./house { Spot }
import ./staff { Servant, can_do }

// The sheet is filled in up to the minute `free_at`, when the servant is standing at `spot`.
pub type Timesheet {
  pub readonly servant: Servant,
  pub readonly errands: List<Errand>,
  pub readonly waited: Int,
  pub readonly free_at: Int,
  pub readonly spot: Spot,
}
  claim @free_at >= 0 and @waited >= 0
  // The errands and the waiting add up to exactly the minutes on duty.
  claim @errands.sum(errand => errand.ends - errand.starts) + @waited
    == minutes_on_duty(@servant, @free_at)
  // No minute belongs to two errands.
  claim every errand in @errands { 0 <= errand.starts < errand.ends <= @free_at }
  claim every later in 0..@errands.size {
    every earlier in 0..later { @errands[earlier].ends <= @errands[later].starts }
  }
  // No errand touches time off or runs on through the night, and each is the servant's own work.
  claim every errand in @errands {
    every minute in errand.starts..errand.ends { @servant.works_at(minute) }
  }
  claim every errand in @errands {
    errand.starts / minutes_a_day == (errand.ends - 1) / minutes_a_day
  }
  claim every errand in @errands { can_do(@servant.role, errand.bell.chore) }
  // A servant waits wherever their last errand ended.
  claim @spot == (@errands.last()?.to else first_post(@servant))

pub spec fn minutes_on_duty(servant: Servant, until: Int) -> Int {
  if until <= 0 { return 0 }
  minutes_on_duty(servant, until - 1) + (if servant.works_at(until - 1) { 1 } else { 0 })
}

proof fn all_on_duty(servant: Servant, from: Int, until: Int) {
  require 0 <= from <= until
  require every minute in from..until { servant.works_at(minute) }
  claim minutes_on_duty(servant, until) == minutes_on_duty(servant, from) + until - from

  if from < until { all_on_duty(servant, from, until - 1) }
}

pub fn Timesheet.new(servant: Servant) -> Timesheet {
  claim result.servant == servant and result.free_at == 0 and result.errands.is_empty()

  Timesheet { servant, errands: [], waited: 0, free_at: 0, spot: first_post(servant) }
}

// Where a servant stands as the week begins.
pub fn first_post(servant: Servant) -> Spot {
  if servant.role == :laundress { house.laundry } else { house.servants_hall }
}

pub fn Timesheet.is_free(self, now: Int) -> Bool { @free_at == now and @servant.works_at(now) }

// Whether the servant is free, does this kind of work, and would be done within their present
// stretch of duty.
pub fn Timesheet.can_take(self, errand: Errand) -> Bool {
  @is_free(errand.starts)
    and can_do(@servant.role, errand.bell.chore)
    and errand.starts < errand.ends
    and errand.ends - errand.starts <= @servant.shift.minutes_left(errand.starts)
}

pub fn Timesheet.begin(edit self, take errand: Errand) {
  proved require @can_take(errand)
  claim @errands == old @errands + [errand]
  claim @servant == old @servant and @free_at == errand.ends

  proof all_on_duty(@servant, errand.starts, errand.ends)
  @free_at = errand.ends
  @spot = errand.to
  @errands.push(errand)
}

// Lets the minute `now` go by. It counts as waiting if the servant is on duty and has no errand.
pub fn Timesheet.pass(edit self, now: Int) {
  claim @servant == old @servant and @errands == old @errands
  claim @free_at == (if old @free_at == now { now + 1 } else { old @free_at })

  if @free_at != now { return }
  if @servant.works_at(now) { @waited += 1 }
  @free_at += 1
}

// The share of the time on duty that went on errands, as a percentage.
pub fn Timesheet.percent_busy(self) -> Int {
  worked = @errands.sum(errand => errand.minutes())
  100 * worked / max(worked + @waited, 1)
}

// The time on duty plus the time on errands, in whole hours, so that an errand counts twice.
pub fn Timesheet.load(self) -> Int {
  (2 * @errands.sum(errand => errand.minutes()) + @waited) / 60
}

// The last errand that had begun by this minute.
pub fn Timesheet.latest_errand(self, minute: Int) -> read Errand? {
  @errands.get(@errands.partition_point(errand => errand.starts <= minute) - 1)
}
