// The player's desk, where the year's decisions are made.
import widgets/tabs
import ../game
import ./aims_panel { Aims }
import ./catalog { Courtesies, Inventions }
import ./ending { Ending }
import ./outlook { Outlook }
import ./post_card { PostCard }
import ./roster { Roster }

table Drawer | label: Str {
  inventions | "Inventions"
  courtesies | "Courtesies"
  staff      | "Staff"
  aims       | "Aims"
}

pub view Desk() {
  <aside class="desk" class.over={game.is_over} aria-label="Your desk">
    if game.is_over { <Ending/> } else { <Decisions/> }
  </aside>
}

view Decisions() {
  var drawer = Drawer.inventions

  <PostCard/>
  <tabs.Tabs
    id="desk"
    class="drawers"
    aria-label="Decisions"
    items={Drawer.all}
    selected={@drawer}
    on.select={@drawer = value}
  >
    view label(tab) { {tab.label} }
  </tabs.Tabs>
  <tabs.Panel id="desk" class="drawer" key={@drawer}>
    match @drawer {
      :inventions => <Inventions/>
      :courtesies => <Courtesies/>
      :staff => <Roster/>
      :aims => <Aims/>
    }
  </tabs.Panel>
  <Outlook/>
}
