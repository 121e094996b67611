// What the regulars pay for, ring for and remember from one year to the next.
import ./comforts { Comfort }
import ./estate { Estate, highest_fee, lowest_fee, shuttered }
import ./house { Room }
import ./household { Household }

test "a courtesy that's withdrawn is still rung for" {
  var estate = Estate()
  estate.set_offered(:flowers, true)
  estate.close_year()
  estate.set_offered(:flowers, false)
  flowers = estate.bells().filter(bell => bell.chore == :flowers)
  expect flowers.size == 12 * 2 and flowers.all(bell => bell.cause is :habit(_, :flowers))
}

test "withdrawing one courtesy leaves the others" {
  var estate = Estate()
  for courtesy in [Comfort.boots, :flowers] { estate.set_offered(courtesy, true) }
  estate.set_offered(:flowers, false)
  expect estate.on_offer() == [:boots]
}

test "nobody pays for a courtesy that none of the staff can provide" {
  var estate = Estate()
  estate.household = Household([:maid])
  before = estate.most_paid_by(estate.regulars[0])
  estate.set_offered(:lapdogs, true)
  expect estate.most_paid_by(estate.regulars[0]) == before
  estate.household.hire(:footman)
  expect estate.most_paid_by(estate.regulars[0]) == before + 2
}

test "guests who stay away keep their habits, and don't ring" {
  var estate = Estate()
  estate.set_offered(:flowers, true)
  estate.close_year()
  estate.fee = highest_fee
  expect estate.bells().is_empty() and estate.expecting(:flowers) == 12
}

test "a newcomer has none of the last guest's habits" {
  var estate = Estate()
  estate.order(:taps)
  for _ in 0..2 { estate.close_year() }
  newcomers = estate.regulars.filter(guest => guest.learned().is_empty())
  expect newcomers.map(guest => guest.name) == ["Mrs Tremlett"]
}

// With no staff, those who come give no marks, and those who find it too dear never hear of it.
fn neglected() -> Estate {
  var estate = shuttered(0)
  estate.fee = lowest_fee
  estate.close_year()
  estate
}

test "a guest who stays away forgets a third of a grievance" {
  var estate = neglected()
  expect estate.regulars.all(guest => guest.goodwill == 35)
  estate.fee = 9
  expect estate.staying().map(guest => guest.room) == [:regent]
  estate.close_year()
  expect estate.regulars.map(guest => guest.goodwill)[..3] == [18, 47, 47]
}

test "a newcomer knows the house only by its reputation" {
  var estate = neglected()
  estate.fee = 9
  estate.close_year()
  newcomer = estate.regulars[Int(Room.lilac)]
  expect newcomer.name == "Mrs Tremlett" and newcomer.goodwill == (18 + 11 * 47) / 12
}
