// The way that each errand goes through the house, and how the inventions shorten it.
import ./chores { Chore }
import ./house { Spot, cellar, front_hall, kitchen, laundry, palm_court, servants_hall }
import ./inventions { Invention }

// A walk, or a spell of work if it begins and ends at the same spot.
pub data Leg { from: Spot, to: Spot, minutes: Int, is_laden: Bool }

// A route while it's being worked out.
type Planner { spot: Spot, fitted: [Invention], legs: List<Leg> = [] }

// The legs of an errand for a servant who starts at `from`, and answers a bell at `room`.
pub fn route(from: Spot, room: Spot, chore: Chore, fitted: [Invention]) -> List<Leg> {
  claim never panics

  // Every errand takes some time, and none is too long to fit in a day.
  claim 0 < result.sum(leg => leg.minutes) <= 16 * 60

  var planner = Planner { spot: from, fitted }
  planner.do_chore(chore, room)

  // Nobody may loiter in a guest's room, so the errand ends out on the landing.
  if planner.spot == room and room.floor > 0 { planner.walk(room.landing()) }
  planner.legs
}

pub fn minutes_of(legs: [Leg]) -> Int { legs.sum(leg => leg.minutes) }

fn Planner.do_chore(edit self, chore: Chore, room: Spot) {
  match chore {
    :coal if @has(:radiators) => @visit(room, 4)
    :coal => @fetch(room, @by_hoist(cellar, room), 3, 7)
    :water => @fetch(room, if @has(:taps) { room.landing() } else { laundry }, 3, 3)
    :breakfast | :tray => {
      @fetch(room, @by_hoist(kitchen, room), if @has(:refrigerator) { 2 } else { 7 }, 3)
    }
    :bath if @has(:boiler) => @visit(room, 12)
    :bath => @fill_hip_bath(room)
    :lamps if @has(:electric_light) => @visit(room, 1)
    :lamps => @take_and_return(room, cellar, 6)
    :cleaning => @visit(room, if @has(:vacuum) { 15 } else { 45 })
    :luggage => {
      @fetch(room, front_hall, 2, 2)
      if not @has(:lift) { @bring(room, front_hall, 2, 2) }
    }
    :laundry => @visit(room, if @has(:washer) { 35 } else { 80 })
    :message => @fetch(room, front_hall, 3, 1)
    :boots => @take_and_return(room, servants_hall, 8)
    :flowers => @fetch(room, palm_court, 6, 3)
    :dog => @take_and_return(room, front_hall, 20)
    :repair => @visit(room, 50)
  }
}

fn Planner.has(self, invention: Invention) -> Bool { @fitted.has(invention) }

// The dumbwaiter brings things up from the basement to the room's own landing.
fn Planner.by_hoist(self, source: Spot, room: Spot) -> Spot {
  if @has(:dumbwaiter) { room.landing() } else { source }
}

// Without a telephone, the only way to learn what's wanted is to go up and ask.
fn Planner.fetch(edit self, room: Spot, source: Spot, preparing: Int, serving: Int) {
  if not @has(:telephones) {
    @walk(room)
    @work(1, is_laden: false)
  }

  @bring(room, source, preparing, serving)
}

fn Planner.bring(edit self, room: Spot, source: Spot, preparing: Int, serving: Int) {
  @visit(source, preparing)
  @walk(room, is_laden: true)
  @work(serving)
}

// Three cans of hot water go up, and the slops come down.
fn Planner.fill_hip_bath(edit self, room: Spot) {
  @fetch(room, kitchen, 3, 2)
  for _ in 0..2 { @bring(room, kitchen, 3, 2) }
  @walk(laundry, is_laden: true)
}

fn Planner.take_and_return(edit self, room: Spot, workplace: Spot, minutes: Int) {
  @visit(room, 1)
  @walk(workplace, is_laden: true)
  @work(minutes)
  @walk(room, is_laden: true)
}

fn Planner.visit(edit self, spot: Spot, minutes: Int) {
  @walk(spot)
  @work(minutes)
}

fn Planner.walk(edit self, to: Spot, is_laden: Bool = false) {
  if to == @spot { return }
  minutes = house.minutes_between(@spot, to, @has(:lift))
  @legs.push(Leg { from: @spot, to, minutes, is_laden })
  @spot = to
}

fn Planner.work(edit self, minutes: Int, is_laden: Bool = true) {
  @legs.push(Leg { from: @spot, to: @spot, minutes, is_laden })
}
