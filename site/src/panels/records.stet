// The records under the house: the chart, the timesheets and the books.
import widgets/tabs
import ./books { AccountBook, VisitorsBook }
import ./hours_panel { HoursPanel }
import ./timesheets { Timesheets }

table Record | label: Str {
  hours      | "Where the hours went"
  timesheets | "Timesheets"
  visitors   | "Visitors' book"
  accounts   | "Account book"
}

pub view Records() {
  var shown = Record.hours

  <section id="records" class="records">
    <tabs.Tabs
      id="record"
      aria-label="Records"
      items={Record.all}
      selected={@shown}
      on.select={@shown = value}
    >
      view label(tab) { {tab.label} }
    </tabs.Tabs>
    <tabs.Panel id="record" class="record">
      match @shown {
        :hours => <HoursPanel/>
        :timesheets => <Timesheets/>
        :visitors => <VisitorsBook/>
        :accounts => <AccountBook/>
      }
    </tabs.Panel>
  </section>
}
