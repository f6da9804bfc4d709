// The introduction, the help, and the hints for a line that can't be acted on.
part of narrator

pub const no_letters_hint =
  "The lichen will need at least one letter from A to Z. What does it say?"

pub const no_next_visit_hint = "There is no next visit to think of."
pub const plan_hint = "Name a topic, as in \"plan weather\"."
pub const find_hint = "Name one letter, as in \"find S\"."
pub const question_mark_hint = "To do that, say it without the question mark."

pub const unknown_hint =
  "The lichen knows only the weather, the town and itself. (Or try \"help\".)"

pub fn naming_hint(stone: Plaque, verb: Str) -> Text {
  "Name a patch from A1 to {stone.last_patch().name()}, as in \"{verb} C1\"."
}

pub fn introduction() -> Page {
  var page = Page {}
  page.say("THE LICHEN LEARNS TO TALK")
  page.skip_line()
  page.say(
    "By the gate of the iron mill there is a memorial plaque. Whatever grows on it will have only "
      + "those letters to speak with, so be generous."
  )
  page.skip_line()
  page.say("What does it say? Type one line, or press Enter for the usual words.")
  page
}

pub fn first_visit(state: Game) -> Page {
  var page = Page {}
  page.show_arrival(state)
  page.skip_line()
  page.show_commands()
  page
}

fn Page.show_commands(edit self) {
  @say("Ask it about the weather, the town or itself. Or:")
  @lines.append([
    "  water B2    it will grow faster, and on that patch first",
    "  scrub B2    clear that patch, and the crumbs take root elsewhere",
    "  imagine B2  hear what that watering would let it say next time",
    "  plan town   find the best patches to water for one question",
    "  find S      see where a letter lies bare",
    "  wait        come back in ten years",
    "  look, help, quit",
  ])
}

pub fn Page.show_help(edit self) {
  @show_commands()
  @skip_line()
  @say(
    "The lichen can use each letter it covers once in a reply. It grows only so much in a decade, "
      + "and more as the air clears, so water the letters it needs and scrub off the ones it can "
      + "spare. Each visit has daylight for {game.chores_per_visit} chores, and talk is free."
  )
}
