// Worked examples of asking the lichen a question.
import server/scenarios
import ../main { last_page, transcript }

test "a lichen with few letters grunts, or the narrator says what it lacks" with scenarios {
  printed = transcript(["m".repeat(30), "weather", "wait", "wait", "wait", "weather"])
  expect printed.contains("no sound comes. It lacks a D and an I.")
  expect printed.contains("a contented noise. \"mmm.\"")
}

test "the narrator names just the subjects that a short reply tells of" with scenarios {
  printed = transcript(["Rain", "water c1 d1", "wait", "weather"])
  expect printed.contains("With enormous effort, the lichen speaks of the sky. \"rain.\"")
}

test "asking whether it will be cloudy is asking about the weather" with scenarios {
  expect last_page(["", "Do you think it will be cloudy?"], seed: 7) == """
    You ask about the weather. The lichen strains, but no sound comes. It lacks
    a G.
    To answer this in 1962, it will need a G. G lies bare in B1, C4, D5 and F6.
    """
  expect last_page(["", "How are you?"], seed: 7).starts_with("You ask how it is.")
}

test "scrubbing takes its voice at once" with scenarios {
  printed = transcript(["Hmm", "water c1 d1", "wait", "wait", "self", "scrub c1 d1", "self"])
  (before, some(after)) = printed.cut_text("You scrub C1.") else panic("nothing was scrubbed")
  expect before.contains("\"hmm.\"")
  expect after.contains("It lacks")
}
