// The news and the letter that arrive at the start of each year.
import ./accounts { Year }
import ./cast
import ./chronicle
import ./comforts { Comfort }
import ./estate { Estate }
import ./guests { Guest }
import ./inventions { Invention }

pub data Letter { words: Text, from: Text }

pub fn headlines(current: Estate) -> List<Text> {
  year = current.year()
  var lines = List<Text>()
  if chronicle.news(year) is some(news) { lines.push(news) }
  if year == chronicle.first_year { return lines }
  if current.cash < 0 {
    lines.push(
      "You're overdrawn. The bank forecloses beyond {accounts.pounds(estate.overdraft_limit)}."
    )
  }

  if current.years.last() is some(last) { lines.append(last.notices.news()) }

  for invention in Invention.all {
    if invention.year == year {
      lines.push("New in the catalog: {invention.label.lower_ascii()}.")
    }
  }

  for guest in current.regulars {
    if is_newcomer(guest, year) {
      lines.push("{guest.name} takes over the {guest.room.label} room, with no habits yet.")
    }
  }

  lines
}

fn is_newcomer(guest: Guest, year: Int) -> Bool { guest.name != cast.regular(guest.room, year - 1) }

// A new habit is the likeliest thing to be written about, and otherwise it's the service.
pub fn letter(current: Estate) -> Letter? {
  // A guest writes only about a year in which they stayed.
  claim if result is some(sent) and current.years.last() is some(year) {
    if year.guests == 0 { sent.from == "the housekeeper" } else { year.visitors.has(sent.from) }
  }

  last = try current.years.last()
  if last.guests == 0 {
    return Letter { words: "Nobody came. Might the fee be too high?", from: "the housekeeper" }
  }

  visitors = current.regulars.filter(guest => last.visitors.has(guest.name))
  for comfort in last.learned.reversed() {
    convert = visitors.first_where(guest => guest.has_experienced(comfort)) else continue
    return Letter { words: conversion(comfort), from: convert.name }
  }

  is_pleased = last.service.marks() >= 85
  writer = try visitors.max_by(guest => if is_pleased { guest.goodwill } else { -guest.goodwill })
  remarks = if is_pleased { praise } else if has_many_missed(last) { outrage } else { grumbles }
  Letter { words: remarks[last.number.floor_mod(remarks.size)], from: writer.name }
}

fn has_many_missed(year: Year) -> Bool { year.service.missed * 20 > year.service.bells() }

const praise: List<Text> = [
  "One has only to touch the bell. I touch it constantly.",
  "The house seems to run itself. What do the servants find to do?",
  "Everything was just as it should be, so I have nothing to report.",
  "I told my sister that it's the last civilized house in England.",
  "So restful. I don't believe I lifted a thing all summer.",
]

const grumbles: List<Text> = [
  "My egg and I both went cold waiting.",
  "They do come, in the end. One learns to ring early.",
  "Must everyone else want things at the same time as I do?",
]

const outrage: List<Text> = [
  "I rang until the cord came away in my hand.",
  "Is the bell connected to anything? I ask out of curiosity.",
  "I have been better attended on a glacier.",
]

table conversion(comfort: Comfort) -> Str {
  :flowers       => "Sweet peas by the bed! A room looks so bare without them."
  :boots         => "I could see my face in my boots. I shall expect to again."
  :newspaper     => "I had no idea that the news could be had without creases."
  :lapdogs       => "Pompey adored his walk, and has asked for another."
  :evening_wash  => "With water so handy, it seems slovenly not to wash before dinner."
  :afternoon_tea => "Since the tray comes up by itself, tea can be no trouble to anyone."
  :daily_bath    => "A second bath in one week! I begin to think that one might have one daily."
  :late_supper   => "It's so bright that nobody goes to bed, and one does get peckish."
  :shopping      => "With the lift, I need never again ask whether a thing is too heavy to buy."
  :small_errands => "I'd never have rung for a stamp, but telephoning is hardly ringing."
  :even_warmth   => "The room was a degree too warm, and then a degree too cold. Do send someone."
  :spotless_room => "Now that I've seen the carpet's true color, I notice every crumb."
  :fresh_sheets  => "To think that we once slept twice in the same sheets."
  :cocktails     => "Ice, in August! Six o'clock will never be the same."
  else           => "I can't think how we managed before."
}
