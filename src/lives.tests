// Plays generated lives through the real main, and checks that the printed pages agree with each
// other and with the game. reader.tests reads the pages back.
import unicode
import server/scenarios
import ./answers { Topic }
import ./conversation
import ./game { Game }
import ./history
import ./letters { Letters }
import ./main { pages_of }
import ./narrator { Page }
import ./picture
import ./plaque { Patch }
import ./reader { Spot }
import ./sample_games { Chores, new_game, patch_for }
import ./search
import ./speech

// Some of these leave the lichen with little to say, and one is longer than a row.
const carved_words: List<Text> = [
  "In memory of the sixty-four men, women and boys of Blackwater",
  "They gave their breath. Quiet be their sleep.",
  "Zoë",
  "1911",
  "Hmm",
  "Ow!",
  "rain fog cold",
  "xyzzyxyzzyxyzzyxyzzyxyzzyxyzzyxyzzy",
]

type WordIndex = Int where 0 <= it < 8
type Words = List<WordIndex> where it.size <= 8

fn inscription_of(words: Words) -> Text {
  words.map(index => carved_words[index]).join(" ") + " RIP"
}

// A line that's typed, and the game as it should stand afterward.
data Turn { line: Text, state: Game }

// Does each visit's chores, and then asks about everything.
fn whole_life(take state: Game, chores: [Chores; 10]) -> List<Turn> {
  var turns = List<Turn>()
  for number, todo in chores {
    for (chore, place) in todo {
      patch = patch_for(place, state.plaque)
      state.tend(chore, patch) catch _ {}
      turns.push(Turn { line: "{chore.name} {patch.name()}", state })
    }

    for line in ["look", "weather", "town", "itself", "find {Char("EZQMRAOIHT"[number])}"] {
      turns.push(Turn { line, state })
    }

    if number == 9 { break }
    state.pass_decade()
    turns.push(Turn { line: "wait", state })
  }

  turns + [Turn { line: "goodbye", state }]
}

// Returns the picture, which has to show the plaque that the claims are about.
fn checked_picture(page: Str, state: Game) -> List<Spot> {
  spots = reader.picture(page)
  expect spots.map(spot => (spot.glyph, spot.surface))
    == state.plaque.cells.map(cell => (cell.glyph, cell.surface))
  expect reader.its_letters(page) == reader.under_lichen(spots)
  expect reader.under_lichen(spots) == state.plaque.covered_letters()
  spots
}

fn with_added(stock: Letters, added: Letters) -> Letters {
  var sum = stock
  for letter, count in added.counts { sum.counts[letter] += count }
  sum
}

// Unlike the game's own fullness, this gives nothing for a grunt.
fn worth_in_words(reply: speech.Reply) -> Int {
  if reply is :words(clauses) { clauses.sum(clause => search.fullness(clause)) } else { 0 }
}

fn check_reply(page: Str, reply: speech.Reply, answer: speech.Answer, spots: [Spot]) {
  prose = reader.prose(page)
  shown = reader.under_lichen(spots)

  quoted = reader.between(prose, "\"", "\"")
  expect (quoted else "") == reply.spoken()
  expect shown.after_spelling(quoted else "") is not none

  if reply is :words(clauses) {
    subjects = reader.between(prose, "speaks of ", ".") else panic("it doesn't say of what")
    for at, fact in answer {
      expect subjects.contains(fact.subject.title) == (clauses[at] != "")
    }
  }

  lacks = reader.between(prose, "It lacks ", ".")
  expect (lacks is none) == (quoted is not none)
  if lacks is some(list) {
    lacking = reader.letters_listed(list, spots)
    expect reply == :silence(lacking)
    expect speech.reply(answer, with_added(shown, lacking), shown).spoken() != ""
  }
}

// The facts that the advice should go by, read from a game that has really moved on.
fn facts_advised_on(take state: Game, topic: Topic) -> speech.Answer {
  state.pass_decade()
  answer = state.full_answer(topic)
  if topic is :itself { [:watered, answer[2]] } else { answer }
}

// The page says where the advised letters lie, and no others.
fn check_whereabouts(page: Str, wanted: Letters, spots: [Spot]) {
  for letter, count in wanted.counts {
    name = "{letters.capital(letter)}"
    expect reader.tells_whereabouts(page, name) == (count > 0)
    if count > 0 {
      reader.expect_whereabouts(page, name, spots)
      reader.expect_enough_or_warning(page, name, count, spots)
    }
  }
}

fn check_no_advice(page: Str, spots: [Spot]) {
  prose = reader.prose(page)
  expect not prose.contains("To answer this") and not prose.contains("could say more")
  check_whereabouts(page, Letters {}, spots)
}

fn check_advice(page: Str, topic: Topic, state: Game, spots: [Spot]) {
  if state.is_last_visit() {
    check_no_advice(page, spots)
    return
  }

  year = 1962 + 10 * state.visit
  needs = reader.between(reader.prose(page), "To answer this in {year}, it will need ", ".")
  wishes = reader.between(reader.prose(page), "In {year} it could say more if it gained ", ".")
  wanted = (needs else wishes).map(list => reader.letters_listed(list, spots)) else Letters {}
  check_whereabouts(page, wanted, spots)

  answer = facts_advised_on(state, topic)
  shown = reader.under_lichen(spots)
  carved = state.plaque.carved_letters()
  unaided = speech.reply(answer, shown, carved)
  aided = speech.reply(answer, with_added(shown, wanted), carved)
  expect page.contains("\nTo answer this in {year}") == (unaided is :silence(_))
  expect aided.spoken() != ""
  if needs is not none { expect unaided == :silence(wanted) and wishes is none }
  if wishes is not none {
    expect page.contains("\nIn {year} it could say more")
    expect worth_in_words(aided) > worth_in_words(unaided)
    expect wanted.list()
      .all(letter => with_added(shown, wanted).counts[letter] <= carved.counts[letter])
  }
}

// Goes only by what was printed: the pages before the parting, and the last picture.
fn check_first_words(parting: Str, earlier: [Str], spots: [Spot]) {
  told = reader.between(parting, "\nThen it ", "\n\n")
  (year, quoted) = reader.first_words(earlier) else {
    expect told is none
    return
  }

  again = told else panic("the parting leaves out its first words")
  first_words = "the first words that it ever said to you, in {year}"
  lacking = reader.under_lichen(spots).lacking_for(quoted)
  if lacking == Letters {} {
    expect again == "says again {first_words}.\n{quoted}"
  } else {
    list = reader.between(reader.prose(again), "It lacks ", ".") else panic("it names no letters")
    expect reader.prose(again) == "strains for {first_words}, but no sound comes. It lacks {list}."
    expect reader.letters_listed(list, spots) == lacking
  }
}

fn check_life(seed: u16, inscription: Str, chores: [Chores; 10]) {
  arrival = new_game(inscription, seed)
  turns = whole_life(arrival, chores)

  // The introduction and the first visit come before any turn.
  pages = pages_of([inscription, turns.map(turn => turn.line).join("\n")], seed)
  expect pages.size == 2 + turns.size
  var spots = checked_picture(pages[1], arrival)
  expect spots.all(spot => spot.surface is :bare | :covered)
  expect spots.map(spot => spot.glyph.trim()).join("")
    == unicode.upper(inscription.replace(" ", ""))

  for at, turn in turns {
    page = pages[2 + at]
    match turn.line.words().list() {
      ["look" | "wait"] => spots = checked_picture(page, turn.state)
      ["find", name] => reader.expect_whereabouts(page, name, spots)
      ["goodbye"] => {
        goodbye = page.cut_text("\nThen it ").0
        check_reply(goodbye, turn.state.goodbye(), answers.farewell(turn.state.visit), spots)
        check_no_advice(goodbye, spots)
        check_first_words(page, pages[..2 + at], spots)
      }
      [name] => {
        topic = Topic.from_name(name) else panic("it's a topic")
        check_reply(page, turn.state.ask(topic), turn.state.full_answer(topic), spots)
        check_advice(page, topic, turn.state, spots)
      }
      else => {}
    }
  }
}

test "all through a life, the reply, the letters and the picture agree with the game" (
  seed: u16,
  words: Words,
  chores: [Chores; 10],
) with scenarios {
  set_time_limit(120s)
  check_life(seed, inscription_of(words), chores)
}

// Many grunts need two of one of these letters, and such a plaque may have just one.
type GruntLetter = o | m | r | s | e | f | t

test "they agree on a plaque with too few letters to say much" (
  seed: u16,
  few: [GruntLetter; 3],
  chores: [Chores; 10],
) with scenarios {
  set_time_limit(120s)
  check_life(seed, few.map(letter => letter.name).join(""), chores)
}

const casual_lines: List<Text> = [
  "weather",
  "Any news?",
  "How are you?",
  "imagine",
  "scrub C1",
  "scrub B1 D1",
  "water C1 D1",
  "wait?",
]

type CasualLine = Int where 0 <= it < 8
type CasualVisit = List<CasualLine> where it.size <= 4

test "whenever I ask, scrub and leave, the parting goes by the first words that I heard" (
  seed: u16,
  visits: [CasualVisit; 10],
  leaving: history.VisitNumber,
) with scenarios {
  set_time_limit(120s)
  typed = visits[..=leaving].map(lines => lines.map(line => casual_lines[line]).join("\n"))
  pages = pages_of(["In memory of the dead workers", typed.join("\nwait\n"), "look", "quit"], seed)
  last = pages.size - 1
  check_first_words(pages[last], pages[..last], reader.picture(pages[last - 1]))
}

// The facts that the lichen will really have to tell at the next visit, if it's watered first.
// Returns none if there's nothing left to water.
fn answer_after_watering(take state: Game, topic: Topic) -> speech.Answer? {
  dry = try state.plaque.cells.find_where(cell => cell.surface is :bare)
  state.tend(:water, Patch { index: dry / plaque.patch_width }) catch _ { return none }
  state.pass_decade()
  state.full_answer(topic)
}

test "a lichen that gains the letters last named to the player isn't silent at the next visit" (
  seed: u16,
  words: Words,
) {
  var state = new_game(inscription_of(words), seed)
  while not state.is_last_visit() {
    spots = reader.picture(picture.draw(state.plaque).join("\n"))
    for topic in Topic.all {
      var page = Page {}
      _ = conversation.respond(edit state, topic.name, edit page)
      prose = page.lines.join(" ")
      var grown = reader.under_lichen(spots)
      named = reader.between(prose, "it will need ", ".")
        else reader.between(prose, "if it gained ", ".")
        else reader.between(prose, "It lacks ", ".")
      if named is some(list) {
        grown = with_added(grown, reader.letters_listed(list, spots))
      }

      answer = answer_after_watering(state, topic) else continue
      expect speech.reply(answer, grown, grown).spoken() != ""
    }

    state.pass_decade()
  }
}
