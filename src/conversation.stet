// Does what each line from the player asks, and has the narrator tell of it.
import ./answers { Topic }
import ./command
import ./forecast { Outlook }
import ./game { Game }
import ./narrator { Page }
import ./patch_names { PatchNames }
import ./planner
import ./plaque { Chore, same_inscription }

pub const usual_inscription = "In grateful memory of the sixty-four men, women and boys of "
  + "Blackwater Iron Mill who died in the great furnace fire of July 1911. They gave their breath "
  + "so that this town might prosper. Quiet be their sleep."

pub type Outcome = goes_on | ended

pub fn respond(edit state: Game, line: Str, edit page: Page) -> Outcome {
  claim same_inscription(old state.plaque.cells, state.plaque.cells)

  // Whatever is typed, the lichen loses a cell only if the line says to scrub that cell's patch.
  claim every at, before in old state.plaque.cells {
    if before.surface is :covered and state.plaque.cells[at].surface is not :covered {
      command.parse(line) is :tend(:scrub, names) and names.hold(old state.plaque, at)
    }
  }

  // What each kind of line may change. Only waiting passes time, so a watering or a fence lasts
  // until then. The rest, such as imagining and planning, don't even move the dice.
  claim match command.parse(line) {
    :wait => true
    :tend(_, names) => keeps_to_names(old state, state, names) and state.visit == old state.visit
    :ask(_) => state.is_same_but_for_first_words(old state)
    else => identical(state, old state)
  }

  claim if result is :ended { command.parse(line) is :wait | :quit }

  // A question never ends the game or changes anything else in it, however it's read.
  claim if line.has('?') {
    state.is_same_but_for_first_words(old state) and result is :goes_on
  }

  // The first answer in words becomes the first words, and no other line sets or replaces them.
  claim if old state.first_words is none
      and command.parse(line) is :ask(topic)
      and (old state).ask(topic) is :words(clauses) {
    state.first_words is some(first) and first.clauses == clauses and first.visit == state.visit
  } else {
    state.first_words == old state.first_words
  }

  match command.parse(line) {
    :ask(topic) => {
      reply = state.hear(topic)
      page.show_reply(state, topic, reply)
    }
    :tend(chore, names) => tend(edit state, chore, names, edit page)
    :imagine(_) | :plan(_) if state.is_last_visit() => page.say(narrator.no_next_visit_hint)
    :imagine(names) => imagine(state, names, edit page)
    :plan(some(topic)) => plan(state, topic, edit page)
    :plan(none) => page.say(narrator.plan_hint)
    :find(some(letter)) => page.say(narrator.place_of(state.plaque, letter))
    :find(none) => page.say(narrator.find_hint)
    :look => page.show_plaque(state)
    :help => page.show_help()
    :question_about_acting => page.say(narrator.question_mark_hint)
    :blank => {}
    :unknown => page.say(narrator.unknown_hint)
    :wait if not state.is_last_visit() => {
      state.pass_decade()
      page.show_arrival(state)
    }
    :wait | :quit => {
      page.show_parting(state)
      return :ended
    }
  }

  :goes_on
}

pub spec fn keeps_to_names(before: Game, after: Game, names: PatchNames) -> Bool {
  if names.are_mistyped(before.plaque) {
    identical(after, before)
  } else {
    after.plaque.cells.size == before.plaque.cells.size and every at, cell in before.plaque.cells {
      after.plaque.cells[at].surface == cell.surface or names.hold(before.plaque, at)
    }
  }
}

fn tend(edit state: Game, chore: Chore, names: PatchNames, edit page: Page) {
  patches = names.look_up(state.plaque) else []
  if patches.is_empty() {
    page.say(narrator.naming_hint(state.plaque, chore.name))
    return
  }

  for patch in patches {
    size_before = state.plaque.lichen_size()
    state.tend(chore, patch) catch refusal {
      page.show_refusal(refusal, chore, patch)
      continue
    }

    has_shrunk = state.plaque.lichen_size() < size_before
    page.show_chore(chore, patch, has_shrunk, state.chores_left)
  }
}

fn imagine(state: Game, names: PatchNames, edit page: Page) {
  patches = names.look_up(state.plaque) else {
    page.say(narrator.naming_hint(state.plaque, "imagine"))
    return
  }

  outlook = Outlook.after_watering(state, patches) catch refused {
    page.show_refusal(refused.reason, :water, refused.patch)
    return
  }

  page.show_forecast(outlook, Topic.all)
}

fn plan(state: Game, topic: Topic, edit page: Page) {
  patches = planner.best_plan(state, topic).patches()
  outlook = Outlook.after_watering(state, patches) catch _ { panic("a plan is never refused") }
  page.show_plan(patches)
  page.show_forecast(outlook, [topic])
}
