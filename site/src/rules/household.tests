test "new hands take their days off when the fewest are away" {
  household = Household([:maid, :maid, :footman])
  expect household.servants.map(servant => servant.day_off) == [:sunday, :saturday, :friday]
  expect household.wages(1890) == 70 + 70 + 90
}

// The odd man's £75 is £67 for five days, and that's rounded down again.
test "a shift is paid its share of the wage, rounded down" {
  var household = Household([:odd_man])
  household.set_short_week(true)
  (shift, pay) = each((Shift.all_day, 67), (Shift.early, 40), (Shift.late, 40), (Shift.split, 53))
  household.set_shift("Albert", shift)
  expect household.wages(1890) == pay
}

test "a comfort needs a shift that overlaps its hours, unless it's laundry" {
  (role, comfort, enough): (Role, Comfort, List<Shift>) = each(
    (:maid, :flowers, [:all_day, :early, :split]),
    (:maid, :afternoon_tea, [:all_day, :late, :split]),
    (:footman, :lapdogs, [:all_day, :early, :late, :split]),
    (:laundress, :fresh_sheets, [:all_day, :early, :late, :split]),
    (:laundress, :flowers, []),
  )

  var household = Household([role])
  name = copy household.servants[0].name
  for shift in Shift.all {
    household.set_shift(name, shift)
    expect household.can_provide(comfort) == enough.has(shift)
  }
}

test "the attic sleeps twenty, and no two have the same name" {
  household = Household(List.filled(25, Role.maid))
  expect Set.of(household.servants.map(servant => servant.name)).size == 20
}

test "the five-day week covers those who are hired later" {
  var household = Household([:maid])
  household.set_short_week(true)
  household.hire(:footman)
  expect household.servants.all(servant => Weekday.all.count(day => servant.is_off_on(day)) == 2)
}

test "on a five-day week, a second maid isn't away when the first is" {
  var household = Household([:maid])
  household.set_short_week(true)
  household.hire(:maid)
  expect Weekday.all.filter(day => household.servants.all(maid => maid.is_off_on(day))) == []
}

test "a new hand shares as few days off with their own role as they can" (
  posts: List<(Role, Weekday)>,
  role: Role,
  has_short_week: Bool,
) {
  others = posts[..min(posts.size, attic_beds - 1)]
  var household = Household(others.map(post => post.0))
  for index, servant in copy household.servants {
    household.set_day_off(servant.name, others[index].1)
  }

  household.set_short_week(has_short_week)
  peers = household.servants.filter(servant => servant.role == role)
  household.hire(role)
  hired = household.servants[others.size]
  clashes = Weekday.all.map(day_off => {
    days = Weekday.all.filter(day => Servant { ..hired, day_off }.is_off_on(day))
    peers.sum(peer => days.count(day => peer.is_off_on(day)))
  })

  expect clashes[Int(hired.day_off)] == clashes.min()
}

fn a_year_on(roles: [Role]) -> Household {
  var household = Household(roles)
  household.close_year(Notices {})
  household
}

test "a new hand costs a year's full wage, once, and nothing if they're dismissed again" {
  var household = a_year_on([:maid])
  household.set_short_week(true)
  household.hire(:footman)
  household.set_shift("Albert", :early)
  expect household.agency_fees(1900) == 117 and household.wages(1900) == 81 + 63 + 117

  var regretted = copy household
  regretted.dismiss("Albert")
  expect regretted.wages(1900) == 81 and regretted.next_to_return(:footman) is none
  household.close_year(Notices {})
  expect household.agency_fees(1901) == 0
}

test "last year's staff come back latest first, to their own role, shift and place" {
  var household = a_year_on([:maid, :footman, :maid, :maid])
  household.set_shift("Bess", :late)
  household.set_day_off("Bess", :monday)
  before = household.servants
  for name in ["Bess", "Albert", "Ada"] { household.dismiss(name) }
  household.hire(:laundress)
  household.set_short_week(true)

  household.hire(:maid)
  expect names_of(household.servants) == ["Ada", "Clara", "Dot"]
  for role in [Role.maid, :footman] { household.hire(role) }
  expect household.servants[..4] == before.map(it => Servant { ..it, has_second_day: true })
  expect household.agency_fees(1891) == 61
}

test "nobody is taken back into a full attic, or once the year is closed" {
  var household = a_year_on(List.filled(attic_beds, Role.maid))
  household.dismiss("Ada")
  for role in [Role.footman, :maid] { household.hire(role) }
  expect household.count(:maid) == 19 and household.next_to_return(:maid)?.name == "Ada"
  household.close_year(Notices {})
  expect household.next_to_return(:maid) is none
}

test "there are new names enough to replace a full attic" {
  (dismissed, hired) = each((Role.maid, Role.laundress), (Role.footman, Role.odd_man))
  var household = a_year_on(List.filled(attic_beds, dismissed))
  last_year = names_of(household.servants)
  for name in last_year { household.dismiss(name) }
  for _ in 0..attic_beds { household.hire(hired) }
  expect household.count(hired) == 20 and not household.servants.any(it => last_year.has(it.name))
}
