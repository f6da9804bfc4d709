import ./letters { Letters }
import ./plaque { Cell, Patch }
import ./sample_games { new_game }

// Plays a whole life, and counts the letters that the lichen speaks.
fn letters_spoken(seed: Int, takes_advice: Bool) -> Int {
  var state = new_game(usual_inscription, seed)
  var total = 0
  loop {
    for topic in Topic.all {
      total += Letters.in_text(state.ask(topic).spoken()).total()
      var page = Page {}
      _ = respond(edit state, topic.name, edit page)
      prose = page.lines.join(" ")
      if takes_advice and prose.cut_text("lies bare in ").1 is some(places) {
        _ = respond(edit state, "water {places[..2]}", edit page)
      }
    }

    if state.is_last_visit() { return total }
    state.pass_decade()
  }
}

test "watering where the narrator says makes it more eloquent than neglect does" {
  seed = each(0..8)
  expect letters_spoken(seed, takes_advice: true) > letters_spoken(seed, takes_advice: false)
}

// All that may stand between the words of a chore. A `?` may too, but it holds the chore back.
const gaps: List<Text> = [
  " ",
  "\t",
  "\u{a0}",
  "\u{3000}",
  ",",
  ".",
  ";",
  ":",
  "!",
  "-",
  " and ",
  ", patch ",
]

type Gap = Int where 0 <= it < 12
type PatchIndex = Int where 0 <= it < 42
type Naming = List<(Gap, PatchIndex)> where 1 <= it.size <= 3

fn chore_line(verb: Str, naming: Naming) -> Text {
  verb + naming.map(((gap, index)) => gaps[gap] + Patch { index }.name()).join("")
}

// All that a chore can change.
data Tending { cells: List<Cell>, chores_left: Int, extra_growth: Int, care: Chore? }

fn tending(state: Game) -> Tending {
  Tending {
    cells: state.plaque.cells,
    chores_left: state.chores_left,
    extra_growth: state.extra_growth,
    care: state.care_today,
  }
}

// Returns how things stand after the line, and what was printed.
fn typed_into(take state: Game, line: Str) -> (Tending, Text) {
  var page = Page {}
  expect respond(edit state, line, edit page) == :goes_on
  (tending(state), page.lines.join(" "))
}

test "a line that's typed cleanly does its chore to just the patches that it names" (
  chore: Chore,
  naming: Naming,
) {
  start = new_game(usual_inscription, 2)
  var expected = copy start
  for (_, index) in naming {
    expected.tend(chore, Patch { index }) catch _ {}
  }

  expect typed_into(start, chore_line(chore.name, naming)).0 == tending(expected)
}

fn is_allowed_in_a_chore(char: Char) -> Bool {
  char.is_space()
    or "ABCDEFGHIJKLMNOPQRSTUVWXYZabcdefghijklmnopqrstuvwxyz0123456789,.;:!?-".contains("{char}")
}

test "with any other character anywhere in it, the line changes nothing" (
  naming: Naming,
  slip: Char,
  place: u8,
) {
  if is_allowed_in_a_chore(slip) { return }

  start = new_game(usual_inscription, 2)
  verb = each("water", "scrub", "imagine")
  var chars = chore_line(verb, naming).char_list()
  at = Int(place) % (chars.size + 1)
  chars.insert(at, slip)
  (after, printed) = typed_into(start, chars.map(char => "{char}").join(""))
  expect after == tending(start)

  // A slip that touches the first word may make it some other word.
  if at > verb.size { expect printed == typed_into(start, "{verb} Z9").1 }
}

test "just the allowed characters can stand before a chore, or after it" {
  start = new_game("Rest", 1)
  for code in 0..0x250 {
    char = Char.of(u32(code)) else panic("none of these is a surrogate")
    if char is 'a'..='z' | 'A'..='Z' | '0'..='9' | '?' { continue }
    for line in ["{char} scrub C1", "scrub C1{char}"] {
      is_done = typed_into(start, line).0 != tending(start)
      expect (line, is_done) == (line, is_allowed_in_a_chore(char))
    }
  }
}
