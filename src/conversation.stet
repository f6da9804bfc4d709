// Turns each line from the player into a page of text.
import ./answers { Topic }
import ./command
import ./forecast { Outlook }
import ./game { Game, Refusal }
import ./narrator { Page }
import ./patch_names { PatchNames }
import ./planner
import ./plaque { Chore, Patch, Plaque, same_inscription }

pub const usual_inscription = "In grateful memory of the sixty-four men, women and boys of "
  + "Blackwater Iron Mill who died in the great furnace fire of July 1911. They gave their breath "
  + "so that this town might prosper. Quiet be their sleep."

pub type Outcome = goes_on | ended

pub fn introduction() -> Page {
  var page = Page {}
  page.say("THE LICHEN LEARNS TO TALK")
  page.skip_line()
  page.say(
    "By the gate of the iron mill there is a memorial plaque. Whatever grows on it will have only "
      + "those letters to speak with, so be generous."
  )
  page.skip_line()
  page.say("What does it say? Type one line, or press Enter for the usual words.")
  page
}

pub fn first_visit(state: Game) -> Page {
  var page = Page {}
  page.show_arrival(state)
  page.skip_line()
  show_commands(edit page)
  page
}

pub fn respond(edit state: Game, line: Str, edit page: Page) -> Outcome {
  claim same_inscription(old state.plaque.cells, state.plaque.cells)

  // Whatever is typed, the lichen loses a cell only if the line says to scrub that cell's patch.
  claim every at, before in old state.plaque.cells {
    if before.surface is :covered and state.plaque.cells[at].surface is not :covered {
      command.parse(line) is :tend(:scrub, names) and names.hold(old state.plaque, at)
    }
  }

  // A chore touches only the patches that it names, and one mistyped name cancels it.
  claim if command.parse(line) is :tend(_, names) { keeps_to_names(old state, state, names) }

  // Only waiting passes time, so a watering or a fence lasts until then.
  claim if command.parse(line) is not :wait { state.visit == old state.visit }

  // Asking changes nothing but the first words, and other talk changes nothing at all.
  claim if command.parse(line) is :ask(_) { state.is_same_but_for_first_words(old state) }
  claim if command.parse(line) is not :wait | :tend(_, _) | :ask(_) { identical(state, old state) }

  // Imagining and planning leave the game as it was, including the dice for the lichen's growth.
  claim if command.parse(line) is :imagine(_) | :plan(_) {
    identical(state, old state) and result is :goes_on
  }

  // A question never ends the game or changes anything else in it, however it's read.
  claim if line.has('?') {
    state.is_same_but_for_first_words(old state) and result is :goes_on
  }

  // The first answer in words becomes the first words, and no other line sets or replaces them.
  claim if old state.first_words is none
      and command.parse(line) is :ask(topic)
      and (old state).ask(topic) is :words(clauses) {
    state.first_words is some(first) and first.clauses == clauses and first.visit == state.visit
  } else {
    state.first_words == old state.first_words
  }

  match command.parse(line) {
    :ask(topic) => {
      reply = state.hear(topic)
      page.show_reply(state, topic, reply)
    }
    :tend(chore, names) => tend(edit state, chore, names, edit page)
    :imagine(_) | :plan(_) if state.is_last_visit() =>
      page.say("There is no next visit to think of.")
    :imagine(names) => imagine(state, names, edit page)
    :plan(some(topic)) => plan(state, topic, edit page)
    :plan(none) => page.say("Name a topic, as in \"plan weather\".")
    :find(some(letter)) => page.say(narrator.place_of(state.plaque, letter))
    :find(none) => page.say("Name one letter, as in \"find S\".")
    :look => page.show_plaque(state)
    :help => show_help(edit page)
    :question_about_acting => page.say("To do that, say it without the question mark.")
    :blank => {}
    :unknown =>
      page.say("The lichen knows only the weather, the town and itself. (Or try \"help\".)")
    :wait if not state.is_last_visit() => {
      state.pass_decade()
      page.show_arrival(state)
    }
    :wait | :quit => {
      show_parting(state, edit page)
      return :ended
    }
  }

  :goes_on
}

fn show_commands(edit page: Page) {
  page.say("Ask it about the weather, the town or itself. Or:")
  page.lines.append([
    "  water B2    it will grow faster, and on that patch first",
    "  scrub B2    clear that patch, and the crumbs take root elsewhere",
    "  imagine B2  hear what that watering would let it say next time",
    "  plan town   find the best patches to water for one question",
    "  find S      see where a letter lies bare",
    "  wait        come back in ten years",
    "  look, help, quit",
  ])
}

fn show_help(edit page: Page) {
  show_commands(edit page)
  page.skip_line()
  page.say(
    "The lichen can use each letter it covers once in a reply. It grows only so much in a decade, "
      + "and more as the air clears, so water the letters it needs and scrub off the ones it can "
      + "spare. Each visit has daylight for {game.chores_per_visit} chores, and talk is free."
  )
}

pub spec fn keeps_to_names(before: Game, after: Game, names: PatchNames) -> Bool {
  if names.are_mistyped(before.plaque) {
    identical(after, before)
  } else {
    after.plaque.cells.size == before.plaque.cells.size and every at, cell in before.plaque.cells {
      after.plaque.cells[at].surface == cell.surface or names.hold(before.plaque, at)
    }
  }
}

fn tend(edit state: Game, chore: Chore, names: PatchNames, edit page: Page) {
  claim same_inscription(old state.plaque.cells, state.plaque.cells)
  claim state.visit == old state.visit
  claim state.first_words == old state.first_words
  claim keeps_to_names(old state, state, names)
  claim every at, before in old state.plaque.cells {
    if before.surface is :covered and state.plaque.cells[at].surface is not :covered {
      chore is :scrub and names.hold(old state.plaque, at)
    }
  }

  patches = names.look_up(state.plaque) else []
  if patches.is_empty() {
    page.say(naming_hint(state.plaque, chore.name))
    return
  }

  for patch in patches {
    size_before = state.plaque.lichen_size()
    state.tend(chore, patch) catch refusal {
      page.say(refusal_text(refusal, chore, patch))
      continue
    }

    done = chore_text(chore, patch, state.plaque.lichen_size() < size_before)
    page.say("{done} ({state.chores_left.with_noun("chore", "chores")} left)")
  }
}

fn imagine(state: Game, names: PatchNames, edit page: Page) {
  patches = names.look_up(state.plaque) else {
    page.say(naming_hint(state.plaque, "imagine"))
    return
  }

  outlook = Outlook.after_watering(state, patches) catch refused {
    page.say(refusal_text(refused.reason, :water, refused.patch))
    return
  }

  page.show_forecast(outlook, Topic.all)
}

fn plan(state: Game, topic: Topic, edit page: Page) {
  patches = planner.best_plan(state, topic).patches()
  outlook = Outlook.after_watering(state, patches) catch _ { panic("a plan is never refused") }
  page.show_plan(patches)
  page.show_forecast(outlook, [topic])
}

fn naming_hint(stone: Plaque, verb: Str) -> Text {
  "Name a patch from A1 to {stone.last_patch().name()}, as in \"{verb} C1\"."
}

fn chore_text(chore: Chore, patch: Patch, has_shrunk: Bool) -> Text {
  match chore {
    :water => "You water {patch.name()}. The lichen will make for the damp."
    :scrub if has_shrunk => "You scrub {patch.name()}. The crumbs will take root elsewhere."
    :scrub => "You scrub {patch.name()}. Nothing will settle there this decade."
  }
}

fn refusal_text(refusal: Refusal, chore: Chore, patch: Patch) -> Text {
  match refusal {
    :out_of_daylight => "It's too dark now to {chore.name} {patch.name()}. That will have to wait."
    :already_done => "There's no need to {chore.name} {patch.name()} again today."
    :already_covered => "The lichen already covers all of {patch.name()}."
    :no_more_visits => "You are past chores now. Stay and talk, and then say \"goodbye\"."
  }
}

fn show_parting(state: Game, edit page: Page) {
  page.show_goodbye(state)
  page.show_first_words(state)
  page.skip_line()
  page.say(
    if state.is_last_visit() {
      "Your granddaughter comes back and asks who you were talking to. You tell her. After a while, "
        + "she unscrews her water bottle."
    } else {
      "You go off down the lane, and leave the plaque to the weather."
    }
  )
}
