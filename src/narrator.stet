// Puts what happens into prose.
part narrator/help

import unicode
import unicode/wrapping
import ./advice { Advice }
import ./answers { Topic }
import ./facts { Feeling }
import ./forecast { Outlook }
import ./game { Game, Refusal }
import ./history
import ./letters { Letter, Letters }
import ./picture
import ./plaque { Chore, Patch, Plaque }
import ./speech { Answer, Reply }

const page_width = 76.0
const reply_indent = "    "
const places_named = 6

pub data Page { lines: List<Text> = [] }

pub fn Page.say(edit self, prose: Str, indent: Str = "") {
  width = page_width - F64(indent.size)
  for line in wrapping.at_spaces(prose, width, text => F64(unicode.display_width(text))) {
    @lines.push("{indent}{line}")
  }
}

pub fn Page.skip_line(edit self) { @lines.push("") }

pub fn Page.show_arrival(edit self, state: Game) {
  @say("~ {history.year(state.visit)}. You are {history.age(state.visit)}. ~")
  @say(history.visits[state.visit].scene)
  @skip_line()
  @show_plaque(state)
}

pub fn Page.show_plaque(edit self, state: Game) {
  @lines.append(picture.draw(state.plaque))
  @lines.push("      {picture.legend}")
  @skip_line()
  covered = state.plaque.covered_letters()
  @say(if covered.total() == 0 { "It covers no letters." } else { "Its letters: {tally(covered)}" })
}

pub fn Page.show_reply(edit self, state: Game, topic: Topic, reply: Reply) {
  @show_speech(question(topic), reply, state.full_answer(topic), state.plaque)
  if advice.after_question(state, topic) is some(given) {
    @say(advice_text(given, state.plaque, history.year(state.visit + 1)))
  }
}

pub fn Page.show_parting(edit self, state: Game) {
  @show_speech("You say goodbye.", state.goodbye(), answers.farewell(state.visit), state.plaque)
  @show_first_words(state)
  @skip_line()
  @say(
    if state.is_last_visit() {
      "Your granddaughter comes back and asks who you were talking to. You tell her. After a while, "
        + "she unscrews her water bottle."
    } else {
      "You go off down the lane, and leave the plaque to the weather."
    }
  )
}

fn Page.show_speech(edit self, cue: Str, reply: Reply, answer: Answer, stone: Plaque) {
  @say("{cue} {manner(reply, answer, stone.covered_letters())}")
  if reply is not :silence(_) { @quote(reply) }
}

fn Page.show_first_words(edit self, state: Game) {
  first = state.first_words else return
  first_words = "the first words that it ever said to you, in {history.year(first.visit)}"
  reply = state.say_again(first)
  if reply is :silence(lacking) {
    lacks = listed(lacking, state.plaque.covered_letters())
    @say("Then it strains for {first_words}, but no sound comes. It lacks {lacks}.")
  } else {
    @say("Then it says again {first_words}.")
    @quote(reply)
  }
}

fn Page.quote(edit self, reply: Reply) { @say("\"{reply.spoken()}\"", indent: reply_indent) }

pub fn Page.show_chore(edit self, chore: Chore, patch: Patch, has_shrunk: Bool, chores_left: Int) {
  done = match chore {
    :water => "You water {patch.name()}. The lichen will make for the damp."
    :scrub if has_shrunk => "You scrub {patch.name()}. The crumbs will take root elsewhere."
    :scrub => "You scrub {patch.name()}. Nothing will settle there this decade."
  }

  @say("{done} ({chores_left.with_noun("chore", "chores")} left)")
}

pub fn Page.show_refusal(edit self, refusal: Refusal, chore: Chore, patch: Patch) {
  @say(match refusal {
    :out_of_daylight => "It's too dark now to {chore.name} {patch.name()}. That will have to wait."
    :already_done => "There's no need to {chore.name} {patch.name()} again today."
    :already_covered => "The lichen already covers all of {patch.name()}."
    :no_more_visits => "You are past chores now. Stay and talk, and then say \"goodbye\"."
  })
}

pub fn Page.show_plan(edit self, patches: [Patch]) {
  names = series(patches.map(patch => patch.name()))
  @say(if patches.is_empty() { "No watering today is sure to help." } else { "Water {names}." })
}

pub fn Page.show_forecast(edit self, outlook: Outlook, topics: [Topic]) {
  if outlook.is_too_damp() {
    @say("That's more damp stone than it can cover, so none of it is counted.")
  }

  @say("In {history.year(outlook.next_visit)} it would manage at least this much.")
  for topic in topics {
    reply = outlook.reply(topic)
    managed = if reply is :silence(_) { "silence." } else { "\"{reply.spoken()}\"" }
    @say("{heading(topic)}: {managed}", indent: reply_indent)
  }
}

fn advice_text(given: Advice, stone: Plaque, year: Int) -> Text {
  (opening, wanted) = match given {
    :to_answer(needed) => ("To answer this in {year}, it will need", needed)
    :to_say_more(wished) => ("In {year} it could say more if it gained", wished)
  }

  "{opening} {listed(wanted, stone.covered_letters())}. {whereabouts(stone, wanted)}"
}

fn whereabouts(stone: Plaque, wanted: Letters) -> Text {
  carved = stone.carved_letters()
  covered = stone.covered_letters()
  var sentences = List<Text>()
  for letter in Set.of(wanted.list()) {
    sentences.push(place_of(stone, letter))
    count = carved.counts[letter]
    if 0 < count - covered.counts[letter] < wanted.counts[letter] {
      name = "{letters.capital(letter)}"
      sentences.push("But the plaque has only {count.with_noun(name, "{name}'s")}.")
    }
  }

  sentences.join(" ")
}

pub fn place_of(stone: Plaque, letter: Letter) -> Text {
  name = letters.capital(letter)
  if stone.carved_letters().counts[letter] == 0 { return "The plaque has no {name}." }

  var sentences = List<Text>()
  watered = stone.patches_with(letter, [:damp]).map(patch => patch.name())
  if not watered.is_empty() {
    sentences.push("{name} is already watered in {series(watered)}.")
  }

  // Scrubbed stone can still be watered, so it counts as bare.
  bare = stone.patches_with(letter, [:bare, :scoured])
  var places = bare.first_items(places_named).map(patch => patch.name())
  if bare.size > places_named { places.push("elsewhere") }
  if not bare.is_empty() { sentences.push("{name} lies bare in {series(places)}.") }

  if sentences.is_empty() { "It already covers every {name}." } else { sentences.join(" ") }
}

fn manner(reply: Reply, answer: Answer, covered: Letters) -> Text {
  match reply {
    :silence(lacking) =>
      "The lichen strains, but no sound comes. It lacks {listed(lacking, covered)}."
    :grunt(_) => grunting(answer[0].feeling)
    :words(clauses) => {
      effort = speaking(Letters.in_text(reply.spoken()).total())
      "{effort}, the lichen speaks of {series(subjects_told(clauses, answer))}."
    }
  }
}

// Naming these keeps a lone word such as "few" from being read as part of the clause before it.
fn subjects_told(clauses: [Text], answer: Answer) -> List<Text> {
  var titles = List<Text>()
  for at, clause in clauses {
    if not clause.is_empty() { titles.push(answer[at].subject.title) }
  }

  titles
}

table question(topic: Topic) -> Str {
  :weather => "You ask about the weather."
  :town    => "You ask about the town."
  :itself  => "You ask how it is."
}

table heading(topic: Topic) -> Str {
  :weather => "The weather"
  :town    => "The town"
  :itself  => "Itself"
}

table grunting(feeling: Feeling) -> Str {
  :pained  => "The lichen manages a pained noise."
  :wistful => "The lichen manages a wistful noise."
  :content => "The lichen manages a contented noise."
}

table speaking(letters_used: Int) -> Str {
  0..=7   => "With enormous effort"
  8..=19  => "Counting out its letters like small change"
  20..=39 => "After some thought"
  40..=69 => "As if it had been saving this up"
  else    => "With all the time in the world"
}

// As in "a e×3 t".
fn tally(stock: Letters) -> Text {
  var entries = List<Text>()
  for letter, count in stock.counts {
    name = letters.capital(letter).lower_ascii()
    if count > 0 {
      entries.push(if count == 1 { "{name}" } else { "{name}×{count}" })
    }
  }

  entries.join(" ")
}

// As in "a C, 2 O's and another S".
fn listed(wanted: Letters, covered: Letters) -> Text {
  var entries = List<Text>()
  for letter, count in wanted.counts {
    if count > 0 {
      entries.push(amount(count, letters.capital(letter), covered.counts[letter] > 0))
    }
  }

  series(entries)
}

fn amount(count: Int, name: Char, has_some: Bool) -> Text {
  match (count, has_some) {
    (1, true) => "another {name}"
    (1, false) => if "AEFHILMNORSX".contains("{name}") { "an {name}" } else { "a {name}" }
    (_, true) => "{count} more {name}'s"
    (_, false) => "{count} {name}'s"
  }
}

fn series(items: [Text]) -> Text {
  if items.size < 2 { return items.join("") }
  "{items[..items.size - 1].join(", ")} and {items[items.size - 1]}"
}

expect tally(Letters.in_text("tee ae")) == "a e×3 t"
expect listed(Letters.in_text("h"), Letters {}) == "an H"
expect listed(Letters.in_text("coos"), Letters {}) == "a C, 2 O's and an S"
expect listed(Letters.in_text("oos"), Letters.in_text("so")) == "2 more O's and another S"
expect listed(Letters.in_text("mmm"), Letters {}) == "3 M's"
