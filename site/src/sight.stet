// Keeping things in sight. The browser doesn't know that the bar hides the top of the window.
import browser
import page
import ./game

const gap = 6.0

// Two things need the bar's height before it can be measured, and so guess it. This leaves room for
// a bar of one row, for a page that's opened at a link's address. And --lost-save-height, in
// style.css, allows for the bar's notice. Look at both if masthead.css changes the bar's size.
pub const guessed_clear_top = 76.0

// How far down the window something has to be to clear the bar, which grows with its notice and
// wraps in a narrow window. Watching its size would move every page test to Chromium.
pub fn clear_top() -> F64 {
  bar = page.rect(".masthead") else panic("the bar is always drawn")
  max(bar.y + bar.height, 0.0) + gap
}

const keyboard_focus = "main :focus-visible"

// Anything else that takes the focus is a panel, which need only be partly in sight.
const controls = "a, button, input, select, summary, [data-tip]"

// A focus that's outside the window was scrolled away from on purpose, and is left there.
fn is_focus_in_window() -> Bool {
  if not page.exists(keyboard_focus) { return false }
  box = page.rect(keyboard_focus) else return false
  box.y + box.height >= 0.0 and box.y <= F64(Window.size().1)
}

fn show_focus() {
  focused = document.query_selector(keyboard_focus) else return
  if not focused.matches(controls) and focused.get_bounding_client_rect().bottom > clear_top() {
    return
  }

  focused.scroll_into_view(block: :nearest, inline: :nearest)
  window.scroll_by(top: min(focused.get_bounding_client_rect().top - clear_top(), 0.0))
}

// The browser has brought a new focus into the window, but perhaps behind the bar.
pub fn follow_focus() {
  if is_focus_in_window() { show_focus() }
}

// A change can bring a warning or news that pushes the focus out of the drawer, or the window.
task follow_changes {
  restart on game.current

  if not is_focus_in_window() { return }
  await next_draw()
  show_focus()
}
