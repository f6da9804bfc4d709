// Worked examples of `imagine` and `plan`.
import server/scenarios
import ../main { last_page }

const all_silent = """
  In 1962 it would manage at least this much.
      The weather: silence.
      The town: silence.
      Itself: silence.
  """

const too_damp = "That's more damp stone than it can cover, so none of it is counted."

test "imagine forecasts all three topics, after today's chores and those that it names"
    with scenarios {
  expect last_page(["", "imagine"], seed: 2) == all_silent

  typed = each("Imagine patches b1 and D2?", "water B1\nimagine D2", "water B1 D2\nimagine")
  expect last_page(["", typed], seed: 2) == """
    In 1962 it would manage at least this much.
        The weather: "wet."
        The town: "feet."
        Itself: "fed."
    """
}

test "three whole patches are too damp in 1952, but not in 1982" with scenarios {
  expect last_page(["", "imagine B1 A6 A7"], seed: 2) == "{too_damp}\n{all_silent}"
  expect last_page(["", "wait\n".repeat(3), "imagine B1 A6 A7"], seed: 4) == """
    In 1992 it would manage at least this much.
        The weather: "clearer. dense fog. not hot."
        The town: "rot. few people. no tears."
        Itself: "sated. a coin. tall one."
    """
}

test "a forecast goes by a scrubbing, in its letters and in its mood" with scenarios {
  expect last_page(["", "wait", "scrub F2", "imagine"], seed: 4) == """
    In 1972 it would manage at least this much.
        The weather: "ow."
        The town: "ohh."
        Itself: "ow."
    """
}

test "a long forecast is wrapped and indented as a reply is" with scenarios {
  page = last_page(["", "wait\n".repeat(8), "imagine"], seed: 5)
  lines = page.lines()
  expect lines.size > 4
  for line in lines[1..] { expect line == "    {line.trim()}" and line.size <= 76 }
}

test "imagine gives only the hint for a mistyped name, or else only the first refusal"
    with scenarios {
  (names, answer) = each(
    ("B1", "There's no need to water B1 again today."),
    ("C3 C3", "There's no need to water C3 again today."),
    ("A4 A6 A7", "It's too dark now to water A7. That will have to wait."),
    ("A4 B1 A6 A7", "There's no need to water B1 again today."),
    ("B1 G9", "Name a patch from A1 to F7, as in \"imagine C1\"."),
  )
  expect last_page(["", "water B1", "imagine {names}"], seed: 2) == answer
  expect last_page(["Rest in peace", "wait", "wait", "imagine D1"])
    == "The lichen already covers all of D1."
}

test "a plan can be typed back, and comes true" with scenarios {
  expect last_page(["", "plan weather"], seed: 2) == """
    Water E1, B3 and D3.
    In 1962 it would manage at least this much.
        The weather: "rain. not cold."
    """
  expect last_page(["", "Water E1, B3 and D3.", "imagine"], seed: 2) == """
    In 1962 it would manage at least this much.
        The weather: "rain. not cold."
        The town: "toil."
        Itself: "i drank."
    """
  arrival = last_page(["", "Water E1, B3 and D3.", "wait", "weather"], seed: 2)
  expect arrival.contains("\"rain. not cold.\"")
}

test "a plan goes by today's chores so far, and keeps within the daylight left" with scenarios {
  expect last_page(["", "wait", "Plan for the mill, will you?"], seed: 4) == """
    Water A2, B3 and F4.
    In 1972 it would manage at least this much.
        The town: "it ails. fewer."
    """
  expect last_page(["", "wait", "scrub F2", "plan itself"], seed: 4) == """
    Water A4 and E4.
    In 1972 it would manage at least this much.
        Itself: "fed. a coin."
    """
  arrival = last_page(["", "wait", "scrub F2", "Water A4 and E4.", "wait", "you"], seed: 4)
  expect arrival.contains("\"fed. a coin.\"")
  expect last_page(["", "wait\n".repeat(3), "water B1 A6", "plan rain"], seed: 4) == """
    Water A2.
    In 1992 it would manage at least this much.
        The weather: "cleaner air. grey mist. not hot."
    """
}

test "a plan with nothing to water forecasts things as they stand" with scenarios {
  expect last_page(["", "Water E1, B3 and D3.", "plan town"], seed: 2) == """
    No watering today is sure to help.
    In 1962 it would manage at least this much.
        The town: "toil."
    """
  expect last_page(["", "water B1 A6 A7", "plan weather"]) == """
    No watering today is sure to help.
    {too_damp}
    In 1962 it would manage at least this much.
        The weather: silence.
    """
  expect last_page(["Rest in peace", "plan town"]) == """
    No watering today is sure to help.
    In 1962 it would manage at least this much.
        The town: silence.
    """
  expect last_page(["Rest in peace", "wait\n".repeat(8), "plan you"]) == """
    No watering today is sure to help.
    In 2042 it would manage at least this much.
        Itself: "er."
    """
}

test "a plan waters blank stone, if only a watered lichen could answer" with scenarios {
  typed = "Sated\nwater C1 D1\nwait"
  expect last_page([typed, "imagine"]) == all_silent.replace("1962", "1972")
  expect last_page([typed, "plan itself"]) == """
    Water A1.
    In 1972 it would manage at least this much.
        Itself: "sated."
    """
  expect last_page([typed, "water A1", "wait", "you"]) == """
    You ask how it is. With enormous effort, the lichen speaks of its keeping.
        "sated."
    """
}

test "of two plans that tie, the one that begins earlier wins" with scenarios {
  inscription = "W1111WE111T1111ET".pad_end(90, '1')
  expect last_page([inscription, "plan weather"]) == """
    Water A1 and D1.
    In 1962 it would manage at least this much.
        The weather: "wet."
    """
  expect last_page([inscription, each("imagine B1 C1", "imagine A1 D1")]) == """
    In 1962 it would manage at least this much.
        The weather: "wet."
        The town: silence.
        Itself: silence.
    """
}

test "a plan stops at row 20, and imagine doesn't" with scenarios {
  inscription = "{"1".repeat(30)} ".repeat(20) + "the rain is so mild and stale"
  expect last_page([inscription, "plan weather"]) == """
    No watering today is sure to help.
    In 1962 it would manage at least this much.
        The weather: silence.
    """
  expect last_page([inscription, "imagine B21 D21"]) == """
    In 1962 it would manage at least this much.
        The weather: "mild."
        The town: "din."
        Itself: silence.
    """
}

test "a plan needs a topic" with scenarios {
  expect last_page(["", "plan"]) == "Name a topic, as in \"plan weather\"."
}

test "there's nothing to forecast at the last visit" with scenarios {
  typed = each("imagine", "imagine A1?", "imagine Z9", "imagine A1@", "plan", "plan town")
  expect last_page(["Rest in peace", "wait\n".repeat(9), typed])
    == "There is no next visit to think of."
}

test "a forecast costs no daylight, and doesn't change how the lichen grows" with scenarios {
  typed = each("imagine", "imagine C1 D2", "imagine C1 C1", "plan town")
  expect last_page(["", typed, "water B1 A6 A7", "wait"])
    == last_page(["", "water B1 A6 A7", "wait"])
}
