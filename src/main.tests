// These tests play the real main on a simulated machine.
import server/scenarios { run_command }
import ./game { Chore, Topic }
import ./letters { Letters }
import ./picture
import ./plaque { Patch }
import ./reader { Spot }
import ./speech
import ./search

// Returns all that was printed, with the line breaks taken out.
fn transcript(lines: [Str], seed: Int = 1) -> Text {
  var printed = ""
  scenarios.run(main, autostart: false, () => {
    run = run_command("--seed {seed}", input: lines.join("\n"))
    expect run.exit_code == 0 and run.stderr == ""
    printed = run.stdout.words().list().join(" ")
  })

  printed
}

test "the input can end at any point" with scenarios {
  expect transcript([]).ends_with("for the usual words.")
  expect transcript(["", "look"]).contains("~ 1952. You are 8. ~")
}

test "an inscription with no letters is asked for again" with scenarios {
  expect transcript(["1911", "Rest"]).contains("from A to Z. What does it say? ~ 1952.")
}

test "a lichen with few letters grunts, or the narrator says what it lacks" with scenarios {
  printed = transcript(["m".repeat(30), "weather", "wait", "wait", "wait", "weather"])
  expect printed.contains("no sound comes. It lacks a D and an I.")
  expect printed.contains("a contented noise. \"mmm.\"")
}

test "scrubbing takes its voice at once" with scenarios {
  printed = transcript(["Hmm", "water c1 d1", "wait", "wait", "self", "scrub c1 d1", "self"])
  (before, some(after)) = printed.cut_text("You scrub C1.") else panic("nothing was scrubbed")
  expect before.contains("\"hmm.\"")
  expect after.contains("It lacks")
}

test "a mistyped patch costs nothing, and a fourth chore is refused" with scenarios {
  printed = transcript(["Rest", "scrub a1 z9", "scrub a1 b1 e1 f1"])
  expect printed.contains("Name a patch from A1 to F1, as in \"scrub C1\". You scrub A1.")
  expect printed.contains("(0 chores left) It's too dark now to scrub F1.")
}

test "the narrator says what a chore did, or why it wasn't done" with scenarios {
  printed = transcript([
    "Rest",
    "water c1",
    "water c1",
    "wait",
    "water c1",
    "scrub c1 c1",
    "wait\n".repeat(8),
    "water a1",
  ])
  expect printed.contains("You water C1. The lichen will make for the damp. (2 chores left)")
  expect printed.contains("There's no need to water C1 again today.")
  expect printed.contains("The lichen already covers all of C1.")
  expect printed.contains("You scrub C1. The crumbs will take root elsewhere. (2 chores left)")
  expect printed.contains("There's no need to scrub C1 again today.")
  expect printed.ends_with("You are past chores now. Stay and talk, and then say \"goodbye\".")
  expect transcript(["", "scrub a1"]).contains("You scrub A1. Nothing will settle there")
}

test "a line that it can't act on gets a hint" with scenarios {
  expect transcript(["", "sing"]).ends_with("(Or try \"help\".)")
  expect transcript(["", "find cat"]).ends_with("Name one letter, as in \"find S\".")
  expect transcript(["", "help"]).ends_with("daylight for 3 chores, and talk is free.")
}

test "the tenth visit is the last" with scenarios {
  printed = transcript(["", "wait\n".repeat(10), "weather"])
  expect printed.contains("~ 2042. You are 98. ~")
  expect printed.ends_with("her water bottle.")
}

test "quitting says goodbye, and reads no more" with scenarios {
  printed = transcript(["", "quit", "weather"])
  expect printed.contains("You say goodbye.")
  expect not printed.contains("You ask")
}

test "the narrator says where to find what's lacking" with scenarios {
  printed = transcript(["Ow", "scrub c1 d1", "weather", "find z"])
  expect printed.contains("It lacks an O and a W. O lies bare in C1. W lies bare in D1.")
  expect printed.ends_with("The plaque has no Z.")
}

test "the narrator says when the plaque has too few of a lacking letter" with scenarios {
  printed = transcript(["Tom", "wait", "wait", "wait", "scrub c1 d1", "weather"])
  expect printed.ends_with("It lacks 2 M's. M lies bare in D1. But the plaque has only 1 M.")
}

test "watering where the narrator says breaks the silence at the next visit" with scenarios {
  advice = transcript(["", "weather"], seed: 2)
  expect advice.contains("no sound comes. It lacks a G.")

  places = advice.cut_text("lies bare in ").1 else panic("it names no place")
  printed = transcript(["", "water {places[..2]}", "wait", "weather"], seed: 2)
  expect not printed.contains("no sound comes")
}

test "the narrator names just the subjects that a short reply tells of" with scenarios {
  printed = transcript(["Rain", "water c1 d1", "wait", "weather"])
  expect printed.contains("With enormous effort, the lichen speaks of the sky. \"rain.\"")
}

// Some of these leave the lichen with little to say, and one is longer than a row.
const carved_words: List<Text> = [
  "In memory of the sixty-four men, women and boys of Blackwater",
  "They gave their breath. Quiet be their sleep.",
  "Zoë",
  "1911",
  "Hmm",
  "Ow!",
  "rain fog cold",
  "xyzzyxyzzyxyzzyxyzzyxyzzyxyzzyxyzzy",
]

type WordIndex = Int where 0 <= it < 8
type Words = List<WordIndex> where it.size <= 8
type Chores = List<(Chore, u8)> where it.size <= 4

fn inscription_of(words: Words) -> Text {
  words.map(index => carved_words[index]).join(" ") + " RIP"
}

// A line that's typed, and the game as it should stand afterward.
data Turn { line: Text, state: Game }

// Does each visit's chores, and then asks about everything.
fn whole_life(take state: Game, chores: [Chores; 10]) -> List<Turn> {
  var turns = List<Turn>()
  for number, todo in chores {
    for (chore, place) in todo {
      patch = Patch { index: Int(place) % (state.plaque.last_patch().index + 1) }
      state.tend(chore, patch) catch _ {}
      turns.push(Turn { line: "{chore.name} {patch.name()}", state })
    }

    for line in ["look", "weather", "town", "itself", "find {Char("EZQMRAOIHT"[number])}"] {
      turns.push(Turn { line, state })
    }

    if number == 9 { break }
    state.pass_decade()
    turns.push(Turn { line: "wait", state })
  }

  turns + [Turn { line: "goodbye", state }]
}

// Returns the picture, which has to show the plaque that the claims are about.
fn checked_picture(page: Str, state: Game) -> List<Spot> {
  spots = reader.picture(page)
  expect spots.map(spot => (spot.glyph, spot.surface))
    == state.plaque.cells.map(cell => (cell.glyph, cell.surface))
  expect reader.its_letters(page) == reader.under_lichen(spots)
  expect reader.under_lichen(spots) == state.plaque.covered_letters()
  spots
}

fn with_added(stock: Letters, added: Letters) -> Letters {
  var sum = stock
  for letter, count in added.counts { sum.counts[letter] += count }
  sum
}

fn fullness_of(reply: speech.Reply) -> Int {
  if reply is :words(clauses) { clauses.sum(clause => search.fullness(clause)) } else { 0 }
}

fn check_reply(page: Str, topic: Topic, state: Game, spots: [Spot]) {
  prose = reader.prose(page)
  shown = reader.under_lichen(spots)
  answer = state.full_answer(topic)
  reply = state.ask(topic)

  quoted = reader.between(prose, "\"", "\"")
  expect (quoted else "") == reply.spoken()
  expect shown.after_spelling(quoted else "") is not none

  if reply is :words(clauses) {
    subjects = reader.between(prose, "speaks of ", ".") else panic("it doesn't say of what")
    for at, fact in answer {
      expect subjects.contains(fact.subject.title) == (clauses[at] != "")
    }
  }

  lacks = reader.between(prose, "It lacks ", ".")
  expect (lacks is none) == (quoted is not none)
  if lacks is some(list) {
    lacking = reader.letters_listed(list, spots)
    expect reply == :silence(lacking)
    expect speech.reply(answer, with_added(shown, lacking), shown).spoken() != ""
  }

  advice = reader.between(prose, "It could say more if it gained ", ".")
  if advice is some(list) {
    grown = with_added(shown, reader.letters_listed(list, spots))
    expect fullness_of(speech.reply(answer, grown, grown)) > fullness_of(reply)
    expect not prose.contains("The plaque has no") and not prose.contains("already covers")
  }

  if state.is_last_visit() {
    expect advice is none and not prose.contains("lies bare")
  } else if (lacks else advice) is some(list) {
    wanted = reader.letters_listed(list, spots)
    for letter in wanted.list() {
      name = "{letters.capital(letter)}"
      reader.expect_whereabouts(page, name, spots)
      reader.expect_enough_or_warning(page, name, wanted.counts[letter], spots)
    }
  }
}

fn check_life(seed: u16, inscription: Str, chores: [Chores; 10]) {
  arrival = Game.new(Plaque.carve(inscription) else panic("it has letters"), seed)
  turns = whole_life(arrival, chores)
  var printed = ""
  scenarios.run(main, autostart: false, () => {
    typed = turns.map(turn => turn.line).join("\n")
    run = run_command("--seed {seed}", input: "{inscription}\n{typed}")
    expect run.exit_code == 0 and run.stderr == ""
    printed = run.stdout
  })

  // The introduction and the first visit come before any turn.
  pages = printed.split_text("\n\n\n").list()
  expect pages.size == 2 + turns.size
  var spots = checked_picture(pages[1], arrival)
  expect spots.all(spot => spot.surface is :bare | :covered)
  expect spots.map(spot => spot.glyph.trim()).join("")
    == unicode.upper(inscription.replace(" ", ""))

  for at, turn in turns {
    page = pages[2 + at]
    match turn.line.words().list() {
      ["look" | "wait"] => spots = checked_picture(page, turn.state)
      ["find", name] => reader.expect_whereabouts(page, name, spots)
      ["goodbye"] => check_reply(page, :farewell, turn.state, spots)
      [name] =>
        check_reply(page, Topic.from_name(name) else panic("it's a topic"), turn.state, spots)
      else => {}
    }
  }
}

test "all through a life, the reply, the letters and the picture agree with the game" (
  seed: u16,
  words: Words,
  chores: [Chores; 10],
) with scenarios {
  set_time_limit(120s)
  check_life(seed, inscription_of(words), chores)
}

// Many grunts need two of one of these letters, and such a plaque may have just one.
type GruntLetter = o | m | r | s | e | f | t

test "they agree on a plaque with too few letters to say much" (
  seed: u16,
  few: [GruntLetter; 3],
  chores: [Chores; 10],
) with scenarios {
  set_time_limit(120s)
  check_life(seed, few.map(letter => letter.name).join(""), chores)
}

// The facts that the lichen will really have to tell at the next visit, if it's watered first.
// Returns none if there's nothing left to water.
fn answer_after_watering(take state: Game, topic: Topic) -> speech.Answer? {
  dry = try state.plaque.cells.find_where(cell => cell.surface is :bare)
  state.tend(:water, Patch { index: dry / plaque.patch_width }) catch _ { return none }
  state.pass_decade()
  state.full_answer(topic)
}

test "a lichen that gains the letters last named to the player isn't silent at the next visit" (
  seed: u16,
  words: Words,
) {
  var state = Game.new(Plaque.carve(inscription_of(words)) else panic("it has letters"), seed)
  while not state.is_last_visit() {
    spots = reader.picture(picture.draw(state.plaque).join("\n"))
    for topic in [Topic.weather, Topic.town, Topic.itself] {
      var page = Page {}
      _ = conversation.respond(edit state, topic.name, edit page)
      prose = page.lines.join(" ")
      var grown = reader.under_lichen(spots)
      named = reader.between(prose, "it will need ", ".")
        else reader.between(prose, "if it gained ", ".")
        else reader.between(prose, "It lacks ", ".")
      if named is some(list) {
        grown = with_added(grown, reader.letters_listed(list, spots))
      }

      answer = answer_after_watering(state, topic) else continue
      expect speech.reply(answer, grown, grown).spoken() != ""
    }

    state.pass_decade()
  }
}
