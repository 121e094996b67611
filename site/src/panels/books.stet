// The two books that the house keeps: who comes, and what each year made.
import fields { Fields }
import extra/data_table { column }
import ../game
import ../picture/props { Prop }
import ../rules/accounts { Year, pounds }
import ../rules/guests { Guest }

data Visitor { name: Text, room: Text, goodwill: Int, limit: Int, visit: Text, bells: Int }

Visitor is Fields

fn visitor_of(guest: Guest) -> Visitor {
  Visitor {
    name: guest.name,
    room: guest.room.label,
    goodwill: guest.goodwill,
    limit: game.current.most_paid_by(guest),
    visit: if game.staying.has(guest) {
      "Staying"
    } else if game.is_over {
      "Gone home"
    } else {
      "Too dear"
    },
    bells: game.bells.count(bell => bell.is_expected_by(guest.room)),
  }
}

pub view VisitorsBook() {
  live columns = [
    column("name", "Guest", width: 190),
    column("room", "Room", width: 110),
    column("goodwill", "Goodwill", width: 120, numeric: true),
    column("limit", "Will pay", width: 120, numeric: true),
    column("visit", "Visit", width: 120),
    column("bells", "Bells", width: 100, numeric: true),
    column("habits", "Has learned to expect", sortable: false, has_data: false),
  ]
  live visitors = game.current.regulars.map(guest => visitor_of(guest))
  live book = data_table.table(@visitors, visitor => visitor.name, @columns, is_paged: false)

  <p>
    "Everyone arrives used to fires, water, breakfast, lamps and a weekly bath. Anything more, they expect only once a servant has brought it to them. After about a dozen years, a newcomer takes the room."
  </p>
  <data_table.Table table={@book} label="Visitors' book">
    view cell(visitor, field) {
      match field {
        "limit" => "{visitor.limit}s"
        "habits" => if game.current.regulars.first_where(it => it.name == visitor.name)
            is some(guest) {
          <Habits guest={guest}/>
        }
        else => "{@book.cell_text(visitor, field)}"
      }
    }
  </data_table.Table>
}

// A habit's badge gets bolder as it settles. The keyboard stops once for the whole row of them.
view Habits(guest: Guest) {
  names = guest.learned().map(comfort => comfort.label)

  if names.is_empty() {
    <span class="habits">"Nothing yet"</span>
    return
  }

  <span class="habits" tabindex="0" data-tip={names.join(" · ")}>
    for comfort in guest.learned() {
      <svg
        class="habit-{guest.habit(comfort)}"
        viewBox="-13 -13 26 26"
        role="img"
        aria-label={comfort.label}
        data-tip={comfort.label}
      >
        <Prop chore={comfort.chore}/>
      </svg>
    }
  </span>
}

data Entry {
  year: Int,
  fee: Int,
  guests: Int,
  staff: Int,
  bells: Int,
  missed: Int,
  profit: Int,
  purchases: Int,
  reputation: Int,
}

Entry is Fields

fn entry_of(year: Year) -> Entry {
  Entry {
    year: year.number,
    fee: year.fee,
    guests: year.guests,
    staff: year.servants,
    bells: year.service.bells(),
    missed: year.service.missed,
    profit: year.books.profit(),
    purchases: year.books.purchases,
    reputation: year.reputation,
  }
}

pub view AccountBook() {
  live columns = [
    column("year", "Year"),
    column("fee", "Fee", numeric: true),
    column("guests", "Guests", numeric: true),
    column("staff", "Staff", numeric: true),
    column("bells", "Bells a week", numeric: true),
    column("missed", "Missed", numeric: true),
    column("profit", "Profit", numeric: true),
    column("purchases", "Purchases", numeric: true),
    column("reputation", "Reputation", numeric: true),
  ]
  live entries = game.current.years.reversed().map(year => entry_of(year))
  live book = data_table.table(@entries, entry => "{entry.year}", @columns, is_paged: false)

  <data_table.Table
    table={@book}
    label="Account book"
    empty="The first entry is written when you close 1890."
    style.max-height="70vh"
  >
    view cell(entry, field) {
      match field {
        "year" => "{entry.year}"
        "fee" => "{entry.fee}s"
        "profit" => "{pounds(entry.profit)}"
        "purchases" => "{pounds(entry.purchases)}"
        else => "{@book.cell_text(entry, field)}"
      }
    }
  </data_table.Table>
}
