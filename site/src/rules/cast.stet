// The names of the people who come to the house, and when each room changes hands.
import ./chronicle { first_year }
import ./house { Room }
import ./staff { Role }

const years_as_a_regular = 13

// There's a row of twelve for each generation, in the order of the rooms.
const guest_names: List<Text> = [
  "Lady Ashgrove", "Colonel Blount", "Mrs Carbury", "Admiral Drake-Hay", "Canon Ellery",
  "Miss Fanshawe", "Dr Gosling", "Mrs Hartopp", "Mr Inchbald", "Miss Jellicoe", "Rev. Kettle",
  "Major Lumley", "Countess Marwood", "Sir Giles Nettleby", "Madame Orlova", "Judge Pomfret",
  "Mrs Quill", "Miss Rushworth", "Professor Stroud", "Mrs Tremlett", "Mr Umpleby", "Miss Vane",
  "Mr Wimbush", "Captain Yelland", "Lady Abernethy", "Baron Brandt", "Mrs Cholmondeley",
  "General Dacre", "Signor Esposito", "Miss Featherstone", "Dr Greaves", "Mrs Hollyhock",
  "Mr Ibbotson", "Miss Jardine", "Mr Kipps", "Nurse Loveday", "Mrs Mandeville", "Lord Norcott",
  "Miss Ottoline", "Commodore Pym", "Mr Quennell", "Miss Ravenscroft", "Dr Sen", "Mrs Thackeray",
  "Mr Underhill", "Miss Verity", "Mr Wooldridge", "Captain Zouche",
]

// Each list has enough for a full attic of new hands, after a full attic last year.
const women: List<Text> = [
  "Ada", "Bess", "Clara", "Dot", "Edith", "Flo", "Gwen", "Hetty", "Ivy", "Jane",
  "Kitty", "Lily", "Mabel", "Nell", "Olive", "Polly", "Queenie", "Ruby", "Sal", "Tilly",
  "Una", "Violet", "Winnie", "Agnes", "Beryl", "Cissie", "Daisy", "Elsie", "Fanny", "Grace",
  "Hilda", "Ida", "Jessie", "Lottie", "Maud", "Nora", "Peggy", "Rosa", "Susan", "Vera",
]

const men: List<Text> = [
  "Albert", "Bert", "Cyril", "Dick", "Ernest", "Fred", "George", "Harry", "Isaac", "Jack",
  "Kit", "Len", "Monty", "Ned", "Oswald", "Percy", "Reg", "Sid", "Tom", "Wilf",
  "Alf", "Basil", "Cecil", "Dan", "Edgar", "Frank", "Gus", "Horace", "Ivor", "Joe",
  "Lionel", "Mick", "Norman", "Owen", "Philip", "Ralph", "Stan", "Ted", "Victor", "Walter",
]

// The rooms change hands in different years, so that the house never forgets everything at once.
pub fn regular(room: Room, year: Int) -> Text {
  generation = (year - first_year + Int(room) * 5 % 12) / years_as_a_regular
  guest_names[(generation * Room.all.size + Int(room)).floor_mod(guest_names.size)]
}

// The first name for this role that isn't taken.
pub fn applicant(role: Role, taken: [Text]) -> Text? {
  names = if role is :maid | :laundress { women } else { men }
  names.first_where(name => not taken.has(name))
}

expect regular(:regent, 1902) == "Lady Ashgrove" and regular(:regent, 1903) == "Countess Marwood"
expect applicant(:laundress, ["Ada", "Clara"]) == "Bess"
