// Worked examples of watering and scrubbing.
import server/scenarios
import ../main { last_page, transcript }

test "the narrator says what a chore did, or why it wasn't done" with scenarios {
  printed = transcript([
    "Rest",
    "water c1",
    "water c1",
    "wait",
    "water c1",
    "scrub c1 c1",
    "wait\n".repeat(8),
    "water a1",
  ])
  expect printed.contains("You water C1. The lichen will make for the damp. (2 chores left)")
  expect printed.contains("There's no need to water C1 again today.")
  expect printed.contains("The lichen already covers all of C1.")
  expect printed.contains("You scrub C1. The crumbs will take root elsewhere. (2 chores left)")
  expect printed.contains("There's no need to scrub C1 again today.")
  expect printed.ends_with("You are past chores now. Stay and talk, and then say \"goodbye\".")
  expect transcript(["", "scrub a1"]).contains("You scrub A1. Nothing will settle there")
}

test "a refusal leaves the rest of its line to be done, and a chore needs a patch" with scenarios {
  typed = "Rest\nwater C1\nwater C1\nwait\nwater C1\nscrub C1 C1"
  expect last_page([typed]) == """
    You scrub C1. The crumbs will take root elsewhere. (2 chores left)
    There's no need to scrub C1 again today.
    """
  expect last_page([typed, "scrub A1 B1 E1"]) == """
    You scrub A1. Nothing will settle there this decade. (1 chore left)
    You scrub B1. Nothing will settle there this decade. (0 chores left)
    It's too dark now to scrub E1. That will have to wait.
    """
  expect last_page([typed, "scrub A1 B1 E1", "scrub"])
    == "Name a patch from A1 to F1, as in \"scrub C1\"."
  expect last_page([typed, "scrub A1 B1 E1", "wait\n".repeat(8), each("water A1", "scrub C1")])
    == "You are past chores now. Stay and talk, and then say \"goodbye\"."
}

test "a mistyped patch costs nothing, and a fourth chore is refused" with scenarios {
  printed = transcript(["Rest", "scrub a1 z9", "scrub a1 b1 e1 f1"])
  expect printed.contains("Name a patch from A1 to F1, as in \"scrub C1\". You scrub A1.")
  expect printed.contains("(0 chores left) It's too dark now to scrub F1.")
}

test "a typing slip gets the hint for a mistyped patch, and changes nothing" with scenarios {
  (verb, names) = each(
    ("scrub", "E1@"),
    ("scrub", "E1２"),
    ("scrub", "B2\u{1b}[D3"),
    ("water", "B2 & C2"),
    ("imagine", "B1 #"),
  )
  expect last_page(["", "{verb} {names}"], seed: 2)
    == "Name a patch from A1 to F7, as in \"{verb} C1\"."
  expect last_page(["", "{verb} {names}", "look"], seed: 2) == last_page(["", "look"], seed: 2)
}

test "a slip costs no daylight, and ordinary punctuation isn't one" with scenarios {
  expect last_page(["", "scrub E1@", "Scrub patches A1-C1, and E1!"], seed: 2) == """
    You scrub A1. Nothing will settle there this decade. (2 chores left)
    You scrub C1. Nothing will settle there this decade. (1 chore left)
    You scrub E1. The crumbs will take root elsewhere. (0 chores left)
    """
}
