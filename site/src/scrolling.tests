// A touch that scrolls changes nothing, wherever it lands.
import test_tabs { BrowserTab, css }
import ./player { open_phone, read_save }

with test_tabs

// The save stays spoiled until the plan is first changed, so even a change that's undone shows.
fn open_spoiled_phone() -> BrowserTab {
  tab = open_phone("spoiled")
  tab.click("Pause")
  tab
}

fn state(tab: BrowserTab) -> List<Text> {
  [read_save(tab), tab.value("Fee"), tab.value("Time of the week")]
    + tab.texts(css(".outlook, .time"))
}

// The finger lands this share of the way across the target, and then makes each move in turn.
// Returns whether the target and the page both went up, since a new layout can move either alone.
fn swipe(tab: BrowserTab, target: Str, share: F64, moves: [(F64, F64)]) -> Bool {
  box = tab.bounding_box(target)
  (x, y) = (box.width * share, box.height / 2.0)
  tab.finger_down(target, x, y)
  tops = [target, css(".page")].map(part => (part, tab.bounding_box(part).y))
  for (right, down) in moves { tab.finger_move(target, x + right, y + down) }
  tab.finger_up()
  tops.all(((part, top)) => tab.bounding_box(part).y < top - 1.0)
}

// The browser may take this one either way, so it's the only one that needn't scroll.
const diagonal: List<(F64, F64)> = [(24.0, -24.0)]

test "a swipe from any part of a slider, at any slant that scrolls, changes nothing" {
  set_time_limit(120s)
  tab = open_spoiled_phone()
  slider = each("Fee", "Time of the week")
  for share in [0.03, 0.12, 0.5, 0.9] {
    for moves in [
      List.filled(1, (0.0, -60.0)),
      [(-8.0, -60.0)],
      [(6.0, 0.0), (10.0, -60.0)],
      [(0.0, -30.0), (25.0, -30.0)],
      diagonal,
    ] {
      tab.scroll_by(css(".masthead"), 0.0, -2000.0)
      before = state(tab)
      if swipe(tab, slider, share, moves) {
        expect state(tab) == before
      } else {
        expect moves == diagonal
      }
    }
  }
}

test "a swipe from any control on the desk changes nothing" {
  set_time_limit(120s)
  tab = open_spoiled_phone()
  before = state(tab)
  tab.click(each("Inventions", "Courtesies", "Staff", "Aims"))
  while tab.count(css(".desk :focus")) == 1 {
    _ = swipe(tab, css(":focus"), 0.5, [(0.0, -40.0)])
    expect state(tab) == before
    tab.press("tab")
  }
}
