// The player's commands that are more than a change of plan, and every keyboard shortcut.
import widgets/dialog
import widgets/shortcuts { Command }
import ./chimes
import ./game
import ./playback
import ./rules/accounts { pounds }
import ./rules/estate { bank_forecloses, overdraft_limit }
import ./rules/house { Room }

pub type Shortcut = close_year | raise_fee | lower_fee | pause | ring | sound | help

pub const keyboard: List<Command<Shortcut>> = [
  Command { id: :close_year, label: "Close the year", keys: "n" },
  Command { id: :raise_fee, label: "Raise the fee", keys: "]" },
  Command { id: :lower_fee, label: "Lower the fee", keys: "[" },
  Command { id: :pause, label: "Pause or play", keys: "p" },
  Command { id: :ring, label: "Ring every bell", keys: "b" },
  Command { id: :sound, label: "Sound on or off", keys: "s" },
  Command { id: :help, label: "How to play", keys: "?" },
]

var listener = shortcuts.Listener()
pub var is_help_open = false

// A key that's held down acts once, or it could run through the years unseen.
pub fn handle_key(event: KeyEvent) {
  shortcut = @listener.press(event, keyboard) else return
  if event.repeat { return }
  match shortcut {
    :close_year => close_year()
    :raise_fee => game.change_fee(1)
    :lower_fee => game.change_fee(-1)
    :pause => playback.toggle()
    :ring => playback.pull(Room.all)
    :sound => chimes.toggle()
    :help => open_help()
  }
}

pub fn open_help() { @is_help_open = true }

pub fn close_help() { @is_help_open = false }

// A year that would lose the house is only closed after a warning.
pub action close_year() {
  skip if running

  if game.is_over { return }
  seen = game.current
  left = seen.cash_after(game.outlook)
  if bank_forecloses(left) {
    detail = "You would owe {pounds(-left)}, and the bank allows {pounds(overdraft_limit)}. Try another fee, or fewer staff."
    if not await dialog.confirm(
      "The bank will foreclose",
      detail: detail,
      accept: "Lose the house",
      decline: "Think again",
      is_destructive: true,
    ) {
      return
    }
  }

  game.close_year(seen)
}

pub action start_again() {
  skip if running

  seen = game.current
  if await dialog.confirm(
    "Start again from 1890?",
    detail: "This game and its chart will be lost.",
    accept: "Yes, start again",
    is_destructive: true,
  ) {
    game.start_again(seen)
  }
}
