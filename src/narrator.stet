// Puts what happens into prose.
part narrator/help, narrator/replies, narrator/letter_lists

import unicode
import unicode/wrapping
import ./advice { Advice }
import ./answers { Topic }
import ./facts { Feeling }
import ./forecast { Outlook }
import ./game { Game, Refusal }
import ./history
import ./letters { Letter, Letters }
import ./picture
import ./plaque { Chore, Patch, Plaque }
import ./speech { Answer, Reply }

const page_width = 76.0
const reply_indent = "    "

pub data Page { lines: List<Text> = [] }

pub fn Page.say(edit self, prose: Str, indent: Str = "") {
  width = page_width - F64(indent.size)
  for line in wrapping.at_spaces(prose, width, text => F64(unicode.display_width(text))) {
    @lines.push("{indent}{line}")
  }
}

pub fn Page.skip_line(edit self) { @lines.push("") }

pub fn Page.show_arrival(edit self, state: Game) {
  @say("~ {history.year(state.visit)}. You are {history.age(state.visit)}. ~")
  @say(history.visits[state.visit].scene)
  @skip_line()
  @show_plaque(state)
}

pub fn Page.show_plaque(edit self, state: Game) {
  @lines.append(picture.draw(state.plaque))
  @lines.push("      {picture.legend}")
  @skip_line()
  covered = state.plaque.covered_letters()
  @say(if covered.total() == 0 { "It covers no letters." } else { "Its letters: {tally(covered)}" })
}

pub fn Page.show_chore(edit self, chore: Chore, patch: Patch, has_shrunk: Bool, chores_left: Int) {
  done = match chore {
    :water => "You water {patch.name()}. The lichen will make for the damp."
    :scrub if has_shrunk => "You scrub {patch.name()}. The crumbs will take root elsewhere."
    :scrub => "You scrub {patch.name()}. Nothing will settle there this decade."
  }

  @say("{done} ({chores_left.with_noun("chore", "chores")} left)")
}

pub fn Page.show_refusal(edit self, refusal: Refusal, chore: Chore, patch: Patch) {
  @say(match refusal {
    :out_of_daylight => "It's too dark now to {chore.name} {patch.name()}. That will have to wait."
    :already_done => "There's no need to {chore.name} {patch.name()} again today."
    :already_covered => "The lichen already covers all of {patch.name()}."
    :no_more_visits => "You are past chores now. Stay and talk, and then say \"goodbye\"."
  })
}

pub fn Page.show_plan(edit self, patches: [Patch]) {
  names = series(patches.map(patch => patch.name()))
  @say(if patches.is_empty() { "No watering today is sure to help." } else { "Water {names}." })
}

pub fn Page.show_forecast(edit self, outlook: Outlook, topics: [Topic]) {
  if outlook.is_too_damp() {
    @say("That's more damp stone than it can cover, so none of it is counted.")
  }

  @say("In {history.year(outlook.next_visit)} it would manage at least this much.")
  for topic in topics {
    reply = outlook.reply(topic)
    managed = if reply is :silence(_) { "silence." } else { "\"{reply.spoken()}\"" }
    @say("{heading(topic)}: {managed}", indent: reply_indent)
  }
}

table heading(topic: Topic) -> Str {
  :weather => "The weather"
  :town    => "The town"
  :itself  => "Itself"
}

fn series(items: [Text]) -> Text {
  if items.size < 2 { return items.join("") }
  "{items[..items.size - 1].join(", ")} and {items[items.size - 1]}"
}
