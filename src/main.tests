// Plays the real main on a simulated machine. The worked examples here are of the help and the
// hints, and the rest are in examples/, by subject. lives.tests plays generated games.
import server/scenarios { run_command }
import ./reader

fn output(lines: [Str], seed: Int) -> Text {
  var printed = ""
  scenarios.run(main, autostart: false, () => {
    run = run_command("--seed {seed}", input: lines.join("\n"))
    expect run.exit_code == 0 and run.stderr == ""
    printed = run.stdout
  })

  printed
}

// A page is what's printed in answer to one line. The introduction comes first.
pub fn pages_of(lines: [Str], seed: Int) -> List<Text> {
  output(lines, seed).split_text("\n\n\n").map(page => "{page}")
}

// Returns all that was printed, with the line breaks taken out.
pub fn transcript(lines: [Str], seed: Int = 1) -> Text { reader.prose(output(lines, seed)) }

// Returns just what was printed in answer to the last line.
pub fn last_page(lines: [Str], seed: Int = 1) -> Text {
  output(lines, seed).trim().split_text("\n\n\n").last() else panic("a split has a part")
}

test "the input can end at any point" with scenarios {
  expect transcript([]).ends_with("for the usual words.")
  expect transcript(["", "look"]).contains("~ 1952. You are 8. ~")
}

test "the opening and the help list the commands" with scenarios {
  commands = """
    Ask it about the weather, the town or itself. Or:
      water B2    it will grow faster, and on that patch first
      scrub B2    clear that patch, and the crumbs take root elsewhere
      imagine B2  hear what that watering would let it say next time
      plan town   find the best patches to water for one question
      find S      see where a letter lies bare
      wait        come back in ten years
      look, help, quit
    """
  expect last_page(["Rest"]).ends_with(commands)
  expect last_page(["Rest", "help"]).starts_with(commands)
}

test "a command can be given in other words" with scenarios {
  typed =
    "?\nletters\nWait, is it raining?\nnext\nwait a decade\nWait ten years.\nexit now\nBye-bye"
  plainly = "help\nlook\nweather\nwait\nwait\nwait\nsing\nquit"
  expect output(["", "", typed, "look"], seed: 2) == output(["", plainly], seed: 2)
  expect last_page(["", typed], seed: 2) == """
    You say goodbye. With enormous effort, the lichen speaks of what comes
    after.
        "i hold on."

    You go off down the lane, and leave the plaque to the weather.
    """
}

test "a line that it can't act on gets a hint" with scenarios {
  expect transcript(["", "sing"]).ends_with("(Or try \"help\".)")
  expect transcript(["", "find cat"]).ends_with("Name one letter, as in \"find S\".")
  expect transcript(["", "help"]).ends_with("daylight for 3 chores, and talk is free.")
}

pub const question_hint = "To do that, say it without the question mark."

test "asking about a chore, a wait or a goodbye doesn't do it" with scenarios {
  asked = ["Wait?", "scrub B2?", "Water B2? Yes.", "goodbye?"].join("\n")
  printed = transcript(["", asked, "find Q?", "water B2", "wait"], seed: 7)
  expect printed.contains(
    "look, help, quit {"{question_hint} ".repeat(4)}Q lies bare in B7. "
      + "You water B2. The lichen will make for the damp. (2 chores left) ~ 1962."
  )
  expect printed.ends_with("Its letters: e f h k o p r×3 t u")
}

test "such a question gets only the hint, at any visit and for any patch" with scenarios {
  waits = "wait\n".repeat(each(0, 9))
  expect last_page(["", waits, each("wait?", "water z9?", "scrub B2?", "quit?")]) == question_hint
  expect last_page(["", waits, "scrub E1@?"]) == question_hint
}
