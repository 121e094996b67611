// How to play, and the keys that do the commonest things.
import widgets/dialog
import widgets/shortcuts { Command }
import ../chimes
import ../game
import ../playback
import ../rules/house { Room }
import ./masthead

type Shortcut = close_year | raise_fee | lower_fee | pause | ring | sound | help

const commands: List<Command<Shortcut>> = [
  Command { id: :close_year, label: "Close the year", keys: "n" },
  Command { id: :raise_fee, label: "Raise the fee", keys: "]" },
  Command { id: :lower_fee, label: "Lower the fee", keys: "[" },
  Command { id: :pause, label: "Pause or play", keys: "p" },
  Command { id: :ring, label: "Ring every bell", keys: "b" },
  Command { id: :sound, label: "Sound on or off", keys: "s" },
  Command { id: :help, label: "How to play", keys: "?" },
]

var is_open = false
var listener = shortcuts.Listener()

pub fn open() { @is_open = true }

// A key that's held down acts once, or it could run through the years unseen.
pub fn handle_key(event: KeyEvent) {
  shortcut = @listener.press(event, commands) else return
  if event.repeat { return }
  match shortcut {
    :close_year => masthead.close_year()
    :raise_fee => game.change_fee(1)
    :lower_fee => game.change_fee(-1)
    :pause => playback.toggle()
    :ring => playback.pull(Room.all)
    :sound => chimes.toggle()
    :help => open()
  }
}

pub view Help() {
  if not @is_open { return }
  <dialog.Dialog class="help" aria-label="How to play" on.close={@is_open = false}>
    <h2 tabindex="-1" autofocus>"How to play"</h2>
    <p>
      "You run a guesthouse from 1890 to 1929. The week on show stands for the whole year, and is played again whenever you change the plan. Nothing is final until you close the year."
    </p>
    <ul>
      <li>
        <strong>"Inventions"</strong>
        " shorten errands, and each gives the guests an idea. Once a servant has brought them a comfort they expect it, and ring for it more each year."
      </li>
      <li>
        <strong>"The fee."</strong>
        " Each dot above its slider is a guest, at the most they'll pay. Comforts and prompt service raise that, but a comfort that's three years old is worth half as much."
      </li>
      <li>
        <strong>"The staff."</strong>
        " The oldest bell goes to the nearest free servant who does that work and can finish by ten at night. Nobody works on a day off, and wages keep rising."
      </li>
    </ul>
    <shortcuts.Sheet commands={commands} class="keys"/>
    <button class="primary" on.click={@is_open = false}>"Back to the house"</button>
  </dialog.Dialog>
}
