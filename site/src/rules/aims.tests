import ./estate { shuttered, with_cash }

test "a fortune is thirty thousand pounds, and a five-day week counts only if someone has it" {
  expect Aim.fortune.is_met(with_cash(shuttered(1), 30_000))
    and not Aim.fortune.is_met(with_cash(shuttered(1), 29_999))
  var estate = shuttered(0)
  estate.household.set_short_week(true)
  estate.close_year()
  estate.household.hire(:maid)
  estate.close_year()
  expect Aim.rest.progress(estate) == 1
}
