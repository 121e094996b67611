// Shows that closing a year by the names in its notices does what the timesheets call for.
part of household

// Notices go by name, which picks out the right servants because no two share one.
pub proof fn notices_reach_their_servants(
  household: Household,
  sheets: [Timesheet],
  year: Int,
  notices: Notices,
) {
  require sheets.size == household.servants.size
    and every i, sheet in sheets { sheet.servant == household.servants[i] }
  require notice.are_named(notices.given, sheets, year, :give_notice)
  require notice.are_named(notices.left, sheets, year, :leave)
  claim staying_on(household.servants, notices) == staff_after(sheets, year)
  claim every before in household.servants {
    notices.left.has(before.name) == not staff_after(sheets, year).any(it => it.name == before.name)
  }

  same_staff(household.servants, sheets, year, notices)
}

proof fn same_staff(servants: [Servant], sheets: [Timesheet], year: Int, notices: Notices) {
  require sheets.size == servants.size and every i, sheet in sheets { sheet.servant == servants[i] }
  require every sheet in sheets {
    is_hard = notice.was_hard(sheet, year)
    notices.left.has(sheet.servant.name) == (is_hard and sheet.servant.is_under_notice)
      and notices.given.has(sheet.servant.name) == (is_hard and not sheet.servant.is_under_notice)
  }

  claim staying_on(servants, notices) == staff_after(sheets, year)

  if sheets.size > 0 {
    same_staff(servants[..sheets.size - 1], sheets[..sheets.size - 1], year, notices)
  }
}
