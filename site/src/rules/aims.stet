// Three things to have done by 1930.
import ./accounts { pounds }
import ./estate { Estate }

pub table Aim | label: Str             | target: Int {
  fortune     | "A fortune"            | 30_000
  renown      | "A great name"         | 90
  rest        | "A good place to work" | 15
}

pub fn Aim.description(self) -> Text {
  match self {
    :fortune => "Retire with {pounds(@target)}."
    :renown => "End with five stars, for a reputation of {@target}."
    :rest => "Give the staff a five-day week for {@target} years that are hard for nobody."
  }
}

pub fn Aim.progress(self, current: Estate) -> Int {
  match self {
    :fortune => current.in_hand()
    :renown => current.reputation()
    :rest => current.years.count(
      year => year.had_short_week and year.servants > 0 and not year.notices.was_hard_for_anyone()
    )
  }
}

pub fn Aim.is_met(self, current: Estate) -> Bool { @progress(current) >= @target }

pub fn verdict(current: Estate) -> Str {
  if current.is_foreclosed() { return "The bank takes the house" }
  match Aim.all.filter(aim => aim.is_met(current)) {
    [] => "You kept the roof on"
    [:fortune] => "Rich, and not much missed"
    [:renown] => "Famous for comfort"
    [:rest] => "Fondly remembered below stairs"
    [_, _] => "A house to be proud of"
    else => "The finest house in England"
  }
}

// Over all the years in the books. `left` counts the servants who went of their own accord, and the
// rest are in hours.
pub data Reckoning { saved: Int, added: Int, courtesies: Int, left: Int }

pub fn reckoning(current: Estate) -> Reckoning {
  Reckoning {
    saved: current.years.sum(year => year.hours.saved()) * accounts.weeks_open / 60,
    added: current.years.sum(year => year.hours.added()) * accounts.weeks_open / 60,
    courtesies: current.years.sum(year => year.hours.courtesies) * accounts.weeks_open / 60,
    left: current.years.sum(year => year.notices.left.size),
  }
}
