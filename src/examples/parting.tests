// Worked examples of the goodbye, and the first words that follow it.
import server/scenarios
import ../main { last_page, question_hint, transcript }

// With seed 2, it answers "rain. not cold." in 1962.
const until_first_words = "\nwater E1 B3 D3\nwait\nweather"

test "quitting says goodbye, and reads no more" with scenarios {
  printed = transcript(["", "quit", "weather"])
  expect printed.contains("You say goodbye.")
  expect not printed.contains("You ask")
}

test "the tenth visit is the last" with scenarios {
  printed = transcript(["", "wait\n".repeat(10), "weather"])
  expect printed.contains("~ 2042. You are 98. ~")
  expect printed.ends_with("her water bottle.")
}

test "a line that begins with goodbye or bye is the parting" with scenarios {
  typed = each("Goodbye, lichen", "Goodbye, and thank you", "Goodbye, and mind the rain")
  expect last_page([until_first_words, typed, "look"], seed: 2)
    == last_page([until_first_words, "quit"], seed: 2)
  expect last_page(["", "Bye for now.", "look"]) == """
    You say goodbye. The lichen manages a wistful noise.
        "eh."

    You go off down the lane, and leave the plaque to the weather.
    """
}

test "a goodbye can go on, but not as a question, and quit has to stand alone" with scenarios {
  (typed, answer) = each(
    ("Goodbye, lichen?", question_hint),
    ("quit stalling", "The lichen knows only the weather, the town and itself. (Or try \"help\".)"),
    ("Did you say goodbye to the rain", last_page([until_first_words], seed: 2)),
  )
  expect last_page([until_first_words, typed], seed: 2) == answer
}

test "at the parting it says its first words again, whether or not I asked with a ?"
    with scenarios {
  expect last_page([until_first_words + each("", "?"), "quit"], seed: 2) == """
    You say goodbye. The lichen strains, but no sound comes. It lacks a U.
    Then it says again the first words that it ever said to you, in 1962.
        "rain. not cold."

    You go off down the lane, and leave the plaque to the weather.
    """
}

test "silences and grunts before its first words don't count, nor do answers after them"
    with scenarios {
  typed =
    "weather\nyou\nwater E1 B3 D3\nwait\nyou\nwait\nHow is the weather?\nyou\nwait\nwait\ntown"
  expect last_page(["", typed, "goodbye"], seed: 2) == """
    You say goodbye. After some thought, the lichen speaks of parting, you and
    what comes after.
        "ta ta. you are grown. i hold on."
    Then it says again the first words that it ever said to you, in 1962.
        "i drank."

    You go off down the lane, and leave the plaque to the weather.
    """
  expect last_page(["", "wait", "you", "weather", "town", "exit"]) == """
    You say goodbye. The lichen manages a wistful noise.
        "oh."
    Then it says again the first words that it ever said to you, in 1962.
        "feet."

    You go off down the lane, and leave the plaque to the weather.
    """
}

test "forecasts and the goodbye itself aren't first words" with scenarios {
  typed = "plan weather\nwater E1 B3 D3\nwait\nimagine\nwait\nwait\nwait"
  expect last_page(["", typed, "bye"], seed: 2) == """
    You say goodbye. After some thought, the lichen speaks of parting, you and
    what comes after.
        "ta ta. you are grown. i hold on."

    You go off down the lane, and leave the plaque to the weather.
    """
}

test "waiting at the last visit brings back its first words, from long ago or from today"
    with scenarios {
  typed = "weather\nwater D2\nwait\nweather\n{"wait\n".repeat(8)}weather"
  expect last_page(["", typed, "wait"], seed: 35) == """
    You say goodbye. As if it had been saving this up, the lichen speaks of
    parting, you and what comes after.
        "adieu. you are grey now. i shall spell your name when i have grown the
        letters."
    Then it says again the first words that it ever said to you, in 1962.
        "wet."

    Your granddaughter comes back and asks who you were talking to. You tell
    her. After a while, she unscrews her water bottle.
    """
  expect last_page(["", "wait\n".repeat(9), "town", "weather", "wait"], seed: 2) == """
    You say goodbye. As if it had been saving this up, the lichen speaks of
    parting, you and what comes after.
        "go easy, dear one. you are slow. i will remember you with the others."
    Then it says again the first words that it ever said to you, in 2042.
        "the mill wears green now. the young thrive here now. the lost rest."

    Your granddaughter comes back and asks who you were talking to. You tell
    her. After a while, she unscrews her water bottle.
    """
}

test "long first words are wrapped as any reply is" with scenarios {
  expect last_page(["", "wait\n".repeat(9), "town", "quit"], seed: 5).contains("""
    Then it says again the first words that it ever said to you, in 2042.
        "the mill wears green. the young take root here now. the dead rest at
        last."

    Your granddaughter
    """)
}

test "without a goodbye, it doesn't say its first words again" with scenarios {
  expect last_page([until_first_words, "goodbye?"], seed: 2) == question_hint
  expect not transcript([until_first_words, "goodbye?"], seed: 2).contains("first words")
}

test "it can't say its first words with letters that I've scrubbed off, until they grow back"
    with scenarios {
  expect last_page([until_first_words, "scrub B3", "quit"], seed: 2) == """
    You say goodbye. The lichen strains, but no sound comes. It lacks an H.
    Then it strains for the first words that it ever said to you, in 1962, but
    no sound comes. It lacks an A, a C and an L.

    You go off down the lane, and leave the plaque to the weather.
    """
  expect last_page([until_first_words, "scrub B3\nwait\nwater B3\nwait", "quit"], seed: 2) == """
    You say goodbye. Counting out its letters like small change, the lichen
    speaks of parting and what comes after.
        "ta ta. i hold on."
    Then it says again the first words that it ever said to you, in 1962.
        "rain. not cold."

    You go off down the lane, and leave the plaque to the weather.
    """
}
