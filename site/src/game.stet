// The game in progress, which is saved in the browser, and what follows from it.
import storage
import ./rules/clock { Weekday }
import ./rules/comforts { Comfort }
import ./rules/estate { Estate, Fee }
import ./rules/inventions { Invention }
import ./rules/shifts { Shift }
import ./rules/staff { Role }
import ./rules/week

live saved = storage.slot("estate", Estate(), on.outside_change: note_any_loss())

// An open page goes on with its game when the save is spoiled, but a tab that's opened then begins
// a new one. So whatever another tab saves next counts as a new game, as does an erased save.
var was_spoiled = false
var losses = 0

task watch_for_spoiling {
  restart on @saved.is_unreadable

  @was_spoiled = @saved.is_unreadable and @saved.found is not none
}

fn note_any_loss() {
  if @was_spoiled or @saved.found is none { @losses += 1 }
}

pub live current = @saved.value

// This changes whenever one game gives way to another, in this tab or any other.
pub live identity = (@current.restarts, @losses)

// The save couldn't be read, and the player hasn't yet changed the game that took its place.
pub live is_save_lost = @saved.is_unreadable and @saved.found is none

pub live year = @current.year()
pub live is_over = @current.is_over()
pub live fitted = @current.fitted()
pub live staying = @current.staying()

// These are apart so that a new fee only runs the week again if it changes who comes.
pub live bells = @current.bells()
pub live servants = @current.household.servants
pub live planned_week = week.run(@servants, @bells, @fitted)

// How this year will go into the books if nothing more is changed.
pub live outlook = @current.outlook(@planned_week)

// The years in the books, and then this one.
pub live history = if @is_over { @current.years } else { @current.years + [@outlook] }

// These two can't be undone. Each takes the game that the player saw when they decided, and does
// nothing if another tab has changed it since.
pub fn start_again(seen: Estate) {
  @saved.change(it => if it == seen { it.start_again() })
}

pub fn close_year(seen: Estate) {
  @saved.change(it => if it == seen { it.close_year() })
}

pub fn set_fee(fee: Fee) { @saved.change(it => it.fee = fee) }

pub fn change_fee(shillings: Int) {
  @saved.change(it => it.fee = Fee.of(it.fee + shillings) else it.fee)
}

pub fn order(invention: Invention) { @saved.change(it => it.order(invention)) }

pub fn cancel_order(invention: Invention) { @saved.change(it => it.cancel_order(invention)) }

pub fn set_offered(courtesy: Comfort, is_offered: Bool) {
  @saved.change(it => it.set_offered(courtesy, is_offered))
}

pub fn set_brochure(choice: Comfort?) { @saved.change(it => it.set_brochure(choice)) }

pub fn hire(role: Role) { @saved.change(it => it.household.hire(role)) }

pub fn dismiss(name: Str) { @saved.change(it => it.household.dismiss(name)) }

pub fn set_day_off(name: Str, day: Weekday) {
  @saved.change(it => it.household.set_day_off(name, day))
}

pub fn set_shift(name: Str, shift: Shift) {
  @saved.change(it => it.household.set_shift(name, shift))
}

pub fn set_short_week(is_short: Bool) { @saved.change(it => it.household.set_short_week(is_short)) }
