// These tests play the real main on a simulated machine.
import server/scenarios { run_command }

// Returns all that was printed, with the line breaks taken out.
fn transcript(lines: [Str]) -> Text {
  var printed = ""
  scenarios.run(main, autostart: false, () => {
    run = run_command("--seed 1", input: lines.join("\n"))
    expect run.exit_code == 0 and run.stderr == ""
    printed = run.stdout.words().list().join(" ")
  })

  printed
}

test "the input can end at any point" with scenarios {
  expect transcript([]).ends_with("for the usual words.")
  expect transcript(["", "look"]).contains("~ 1952. You are 8. ~")
}

test "an inscription with no letters is asked for again" with scenarios {
  expect transcript(["1911", "Rest"]).contains("from A to Z. What does it say? ~ 1952.")
}

test "a lichen with few letters grunts, or the narrator says what it lacks" with scenarios {
  printed = transcript(["m".repeat(30), "weather", "wait", "wait", "wait", "weather"])
  expect printed.contains("no sound comes. It lacks a D and an I.")
  expect printed.contains("a contented noise. \"mmm.\"")
}

test "scrubbing takes its voice at once" with scenarios {
  printed = transcript(["Hmm", "water c1 d1", "wait", "wait", "self", "scrub c1 d1", "self"])
  (before, some(after)) = printed.cut_text("You scrub C1.") else panic("nothing was scrubbed")
  expect before.contains("\"hmm.\"")
  expect after.contains("It lacks")
}

test "a mistyped patch costs nothing, and a fourth chore is refused" with scenarios {
  printed = transcript(["Rest", "scrub a1 z9", "scrub a1 b1 e1 f1"])
  expect printed.contains("Name a patch from A1 to F1, as in \"scrub C1\". You scrub A1.")
  expect printed.contains("(0 chores left) It's too dark now to scrub F1.")
}

test "the tenth visit is the last" with scenarios {
  printed = transcript(["", "wait\n".repeat(10), "weather"])
  expect printed.contains("~ 2042. You are 98. ~")
  expect printed.ends_with("her water bottle.")
}

test "quitting says goodbye, and reads no more" with scenarios {
  printed = transcript(["", "quit", "weather"])
  expect printed.contains("You say goodbye.")
  expect not printed.contains("You ask")
}

test "the narrator says where to find what's lacking" with scenarios {
  printed = transcript(["Ow", "scrub c1 d1", "weather", "find z"])
  expect printed.contains("It lacks an O and a W. O lies bare in C1. W lies bare in D1.")
  expect printed.ends_with("The plaque has no Z.")
}

test "the narrator names just the subjects that a short reply tells of" with scenarios {
  printed = transcript(["Rain", "water c1 d1", "wait", "weather"])
  expect printed.contains("With enormous effort, the lichen speaks of the sky. \"rain.\"")
}
