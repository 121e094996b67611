// The records under the house: the chart, the timesheets and the books.
import widgets/tabs
import ../sight
import ./books { AccountBook, VisitorsBook }
import ./hours_panel { HoursPanel }
import ./timesheets { Timesheets }

table Record | label: Str {
  hours      | "Where the hours went"
  timesheets | "Timesheets"
  visitors   | "Visitors' book"
  accounts   | "Account book"
}

var shown = Record.hours

// How far down the window a link to the records puts them. It's a guess until a link is followed,
// since the page may be opened at that address.
var landing = sight.guessed_clear_top

pub view ChartLink(children: view(), ...a) {
  fn open_chart() {
    @shown = :hours
    @landing = sight.clear_top()

    // On a phone the row of tabs scrolls sideways, and the chart's is the first.
    Window.scroll("record", 0, 0)
  }

  <a href="#records" on.click={open_chart()} ...>children()</a>
}

pub view Records() {
  <section id="records" class="records" style.scroll-margin-top="{@landing}px">
    <tabs.Tabs
      id="record"
      aria-label="Records"
      items={Record.all}
      selected={@shown}
      on.select={@shown = value}
    >
      view label(tab) { {tab.label} }
    </tabs.Tabs>
    <tabs.Panel id="record" class="record">
      match @shown {
        :hours => <HoursPanel/>
        :timesheets => <Timesheets/>
        :visitors => <VisitorsBook/>
        :accounts => <AccountBook/>
      }
    </tabs.Panel>
  </section>
}
