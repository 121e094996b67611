// The player's desk, where the year's decisions are made.
import widgets/tabs
import ./catalog { Courtesies, Inventions }
import ./outlook { Outlook }
import ./post_card { PostCard }
import ./roster { Roster }

table Drawer | label: Str {
  inventions | "Inventions"
  courtesies | "Courtesies"
  staff | "Staff"
}

pub view Desk() {
  var drawer = Drawer.inventions

  <aside class="desk" aria-label="Your desk">
    <PostCard/>
    <tabs.Tabs id="desk" class="drawers" aria-label="Decisions" items={Drawer.all} selected={@drawer} on.select={@drawer = value}>
      view label(tab) { {tab.label} }
    </tabs.Tabs>
    <tabs.Panel id="desk" class="drawer" key={@drawer}>
      match @drawer {
        :inventions => <Inventions/>
        :courtesies => <Courtesies/>
        :staff => <Roster/>
      }
    </tabs.Panel>
    <Outlook/>
  </aside>
}
