// These tests play the real main on a simulated machine.
import server/scenarios { run_command }
import ./reader

fn output(lines: [Str], seed: Int) -> Text {
  var printed = ""
  scenarios.run(main, autostart: false, () => {
    run = run_command("--seed {seed}", input: lines.join("\n"))
    expect run.exit_code == 0 and run.stderr == ""
    printed = run.stdout
  })

  printed
}

// A page is what's printed in answer to one line. The introduction comes first.
pub fn pages_of(lines: [Str], seed: Int) -> List<Text> {
  output(lines, seed).split_text("\n\n\n").map(page => "{page}")
}

// Returns all that was printed, with the line breaks taken out.
fn transcript(lines: [Str], seed: Int = 1) -> Text { reader.prose(output(lines, seed)) }

// Returns just what was printed in answer to the last line.
fn last_page(lines: [Str], seed: Int = 1) -> Text {
  output(lines, seed).trim().split_text("\n\n\n").last() else panic("a split has a part")
}

test "the input can end at any point" with scenarios {
  expect transcript([]).ends_with("for the usual words.")
  expect transcript(["", "look"]).contains("~ 1952. You are 8. ~")
}

test "an inscription with no letters is asked for again" with scenarios {
  expect transcript(["1911", "Rest"]).contains("from A to Z. What does it say? ~ 1952.")
}

test "a letter with a stroke counts as its plain one, and keeps its stroke" with scenarios {
  expect last_page(["Øl Łódź", "find O"]) == "O lies bare in C1."

  printed = transcript(["Łø Đħ", "find O", "find L", "find D", "find H"])
  expect printed.contains("│ Ł Ø Đ ħ▒▒▒▒▒▒▒▒▒ │") and printed.contains("Its letters: h Ask")
  expect printed.ends_with(
    "O lies bare in C1. L lies bare in C1. D lies bare in D1. It already covers every H."
  )
}

const accented_inscription = "Zoë Éluard of Łódź, who ran the mill"

test "find takes an accented or styled letter as its plain one" with scenarios {
  (typed, answer) = each(
    ("É", "E lies bare in A1, B1 and C2."),
    ("é?", "E lies bare in A1, B1 and C2."),
    ("e\u{301}", "E lies bare in A1, B1 and C2."),
    ("ł", "L lies bare in B1, D1 and D2."),
    ("Ø", "O lies bare in A1, C1, D1 and E1."),
    ("Ｒ", "R lies bare in F1."),
    ("ñ", "N lies bare in F1."),
  )
  expect last_page([accented_inscription, "find {typed}"]) == answer
}

test "find gives the hint for what isn't carved as one plain letter" with scenarios {
  expect last_page([accented_inscription, "find {each("ß", "Æ", "Ŧ")}"])
    == "Name one letter, as in \"find S\"."
}

test "a lichen with few letters grunts, or the narrator says what it lacks" with scenarios {
  printed = transcript(["m".repeat(30), "weather", "wait", "wait", "wait", "weather"])
  expect printed.contains("no sound comes. It lacks a D and an I.")
  expect printed.contains("a contented noise. \"mmm.\"")
}

test "scrubbing takes its voice at once" with scenarios {
  printed = transcript(["Hmm", "water c1 d1", "wait", "wait", "self", "scrub c1 d1", "self"])
  (before, some(after)) = printed.cut_text("You scrub C1.") else panic("nothing was scrubbed")
  expect before.contains("\"hmm.\"")
  expect after.contains("It lacks")
}

test "a mistyped patch costs nothing, and a fourth chore is refused" with scenarios {
  printed = transcript(["Rest", "scrub a1 z9", "scrub a1 b1 e1 f1"])
  expect printed.contains("Name a patch from A1 to F1, as in \"scrub C1\". You scrub A1.")
  expect printed.contains("(0 chores left) It's too dark now to scrub F1.")
}

test "a typing slip gets the hint for a mistyped patch, and changes nothing" with scenarios {
  (verb, names) = each(
    ("scrub", "E1@"),
    ("scrub", "E1２"),
    ("scrub", "B2\u{1b}[D3"),
    ("water", "B2 & C2"),
    ("imagine", "B1 #"),
  )
  expect last_page(["", "{verb} {names}"], seed: 2)
    == "Name a patch from A1 to F7, as in \"{verb} C1\"."
  expect last_page(["", "{verb} {names}", "look"], seed: 2) == last_page(["", "look"], seed: 2)
}

test "a slip costs no daylight, and ordinary punctuation isn't one" with scenarios {
  expect last_page(["", "scrub E1@", "Scrub patches A1-C1, and E1!"], seed: 2) == """
    You scrub A1. Nothing will settle there this decade. (2 chores left)
    You scrub C1. Nothing will settle there this decade. (1 chore left)
    You scrub E1. The crumbs will take root elsewhere. (0 chores left)
    """
}

test "the narrator says what a chore did, or why it wasn't done" with scenarios {
  printed = transcript([
    "Rest",
    "water c1",
    "water c1",
    "wait",
    "water c1",
    "scrub c1 c1",
    "wait\n".repeat(8),
    "water a1",
  ])
  expect printed.contains("You water C1. The lichen will make for the damp. (2 chores left)")
  expect printed.contains("There's no need to water C1 again today.")
  expect printed.contains("The lichen already covers all of C1.")
  expect printed.contains("You scrub C1. The crumbs will take root elsewhere. (2 chores left)")
  expect printed.contains("There's no need to scrub C1 again today.")
  expect printed.ends_with("You are past chores now. Stay and talk, and then say \"goodbye\".")
  expect transcript(["", "scrub a1"]).contains("You scrub A1. Nothing will settle there")
}

test "a line that it can't act on gets a hint" with scenarios {
  expect transcript(["", "sing"]).ends_with("(Or try \"help\".)")
  expect transcript(["", "find cat"]).ends_with("Name one letter, as in \"find S\".")
  expect transcript(["", "help"]).ends_with("daylight for 3 chores, and talk is free.")
}

const question_hint = "To do that, say it without the question mark."

test "asking about a chore, a wait or a goodbye doesn't do it" with scenarios {
  asked = ["Wait?", "scrub B2?", "Water B2? Yes.", "goodbye?"].join("\n")
  printed = transcript(["", asked, "find Q?", "water B2", "wait"], seed: 7)
  expect printed.contains(
    "look, help, quit {"{question_hint} ".repeat(4)}Q lies bare in B7. "
      + "You water B2. The lichen will make for the damp. (2 chores left) ~ 1962."
  )
  expect printed.ends_with("Its letters: e f h k o p r×3 t u")
}

test "such a question gets only the hint, at any visit and for any patch" with scenarios {
  waits = "wait\n".repeat(each(0, 9))
  expect last_page(["", waits, each("wait?", "water z9?", "scrub B2?", "quit?")]) == question_hint
  expect last_page(["", waits, "scrub E1@?"]) == question_hint
}

test "an inscription can be a question" with scenarios {
  expect transcript(["Wait?"]).contains("~ 1952.")
}

test "asking whether it will be cloudy is asking about the weather" with scenarios {
  expect last_page(["", "Do you think it will be cloudy?"], seed: 7) == """
    You ask about the weather. The lichen strains, but no sound comes. It lacks
    a G.
    To answer this in 1962, it will need a G. G lies bare in B1, C4, D5 and F6.
    """
  expect last_page(["", "How are you?"], seed: 7).starts_with("You ask how it is.")
}

test "the tenth visit is the last" with scenarios {
  printed = transcript(["", "wait\n".repeat(10), "weather"])
  expect printed.contains("~ 2042. You are 98. ~")
  expect printed.ends_with("her water bottle.")
}

test "quitting says goodbye, and reads no more" with scenarios {
  printed = transcript(["", "quit", "weather"])
  expect printed.contains("You say goodbye.")
  expect not printed.contains("You ask")
}

test "the narrator says where to find what will be needed" with scenarios {
  printed = transcript(["Ow", "scrub c1 d1", "weather", "find z"])
  expect printed.contains("It lacks an O and a W. To answer this in 1962,")
  expect printed.contains("it will need an O and a W. O lies bare in C1. W lies bare in D1.")
  expect printed.ends_with("The plaque has no Z.")
}

test "the advice tells a letter that I've watered from those that lie bare" with scenarios {
  expect last_page(["", "water B1", "weather"], seed: 7) == """
    You ask about the weather. The lichen strains, but no sound comes. It lacks
    a G.
    To answer this in 1962, it will need a G. G is already watered in B1. G lies
    bare in C4, D5 and F6.
    """
}

test "find tells of a watered letter until it's scrubbed or covered" with scenarios {
  (chores, answer) = each(
    ("water B1", "G is already watered in B1. G lies bare in C4, D5 and F6."),
    ("water B1\nscrub B1", "G lies bare in B1, C4, D5 and F6."),
    ("water B1\nscrub B1\nwater B1\nwait", "G lies bare in C4, D5 and F6."),
  )
  expect last_page(["", chores, "find G"], seed: 7) == answer
}

test "watered patches aren't among the six bare ones, and an empty sentence is left out"
    with scenarios {
  (typed, answer) = each(
    ("find J", "J is already watered in A5."),
    ("find Q", "Q lies bare in B7."),
    ("find U", "U is already watered in A5 and C7. U lies bare in C1, B2 and D4."),
    (
      "water B1\nfind A",
      "A is already watered in B1. A lies bare in E2, B3, C3, D4, E4, E5 and\nelsewhere.",
    ),
  )
  expect last_page(["", "water A5 C7", typed], seed: 7) == answer
}

test "the narrator says when the plaque has too few of a needed letter" with scenarios {
  printed = transcript(["Tom", "wait", "wait", "wait", "scrub c1 d1", "weather"])
  expect printed.contains("It lacks 2 M's. To answer this in 1992,")
  expect printed.ends_with("it will need 2 M's. M lies bare in D1. But the plaque has only 1 M.")
  expect transcript(["Tom", "wait", "wait", "wait", "scrub c1 d1", "water d1", "weather"])
    .ends_with("it will need 2 M's. M is already watered in D1. But the plaque has only 1 M.")
}

test "watering where the narrator says breaks the silence at the next visit" with scenarios {
  advice = transcript(["", "weather"], seed: 2)
  expect advice.contains("no sound comes. It lacks a G.")

  places = advice.cut_text("lies bare in ").1 else panic("it names no place")
  printed = transcript(["", "water {places[..2]}", "wait", "weather"], seed: 2)
  expect not printed.contains("no sound comes")
}

test "a silent reply says what's lacking today, and then what the next visit will need"
    with scenarios {
  expect last_page(["", "weather"], seed: 35) == """
    You ask about the weather. The lichen strains, but no sound comes. It lacks
    an R.
    To answer this in 1962, it will need a W. W lies bare in D2, B3, F3 and E6.
    """
  expect last_page(["", "town"], seed: 7) == """
    You ask about the town. The lichen strains, but no sound comes. It lacks a
    G.
    To answer this in 1962, it will need a G. G lies bare in B1, C4, D5 and F6.
    """
}

test "a lichen that will have something to say is told how to say more" with scenarios {
  expect last_page(["", "water D2", "wait", "weather"], seed: 35) == """
    You ask about the weather. With enormous effort, the lichen speaks of the
    sky.
        "wet."
    In 1972 it could say more if it gained an N. N lies bare in A1, C2, E2, D3,
    B4, E4 and elsewhere.
    """
}

test "advice about itself reckons on a watering, and on my age at the next visit" with scenarios {
  expect last_page(["", "you"], seed: 7) == """
    You ask how it is. The lichen strains, but no sound comes. It lacks an O.
    To answer this in 1962, it will need an A. A lies bare in B1, E2, B3, C3,
    D4, E4 and elsewhere.
    """
  expect last_page(["", "you"], seed: 5) == """
    You ask how it is. The lichen strains, but no sound comes. It lacks a K.
    In 1962 it could say more if it gained an A, an S and a T. A lies bare in
    B1, E2, B3, C3, D4, E4 and elsewhere. S lies bare in A2, F2, B6, D6, A7 and
    E7. T lies bare in B1, E1, A2, C3, B4, D4 and elsewhere.
    """
  expect last_page(["Tom", "you"], seed: 5) == """
    You ask how it is. The lichen strains, but no sound comes. It lacks an H.
    To answer this in 1962, it will need another O. It already covers every O.
    """
}

test "there's advice for the last visit, and none at it" with scenarios {
  expect last_page(["", "wait\n".repeat(8), "town"], seed: 5) == """
    You ask about the town. As if it had been saving this up, the lichen speaks
    of the mill, the townsfolk and the dead.
        "babies dream where the furnace stood. they stay. not forgotten."
    In 2042 it could say more if it gained another E and another L. E lies bare
    in F1, D2, E4, F4, D5, E5 and elsewhere. L lies bare in E3 and F7.
    """
  expect last_page(["", "wait\n".repeat(9), "town"], seed: 5) == """
    You ask about the town. As if it had been saving this up, the lichen speaks
    of the mill, the townsfolk and the dead.
        "the mill wears green. the young take root here now. the dead rest at
        last."
    """
}

test "there's no advice if the plaque has nothing that would help" with scenarios {
  // It can't spell "raw" in 2012, but has all the letters for the rain of 2022.
  expect last_page(["Rain", "wait\n".repeat(6), "weather"]).ends_with("It lacks\na W.")
}

test "the narrator names just the subjects that a short reply tells of" with scenarios {
  printed = transcript(["Rain", "water c1 d1", "wait", "weather"])
  expect printed.contains("With enormous effort, the lichen speaks of the sky. \"rain.\"")
}

const all_silent = """
  In 1962 it would manage at least this much.
      The weather: silence.
      The town: silence.
      Itself: silence.
  """

const too_damp = "That's more damp stone than it can cover, so none of it is counted."

test "imagine forecasts all three topics, after today's chores and those that it names"
    with scenarios {
  expect last_page(["", "imagine"], seed: 2) == all_silent

  typed = each("Imagine patches b1 and D2?", "water B1\nimagine D2", "water B1 D2\nimagine")
  expect last_page(["", typed], seed: 2) == """
    In 1962 it would manage at least this much.
        The weather: "wet."
        The town: "feet."
        Itself: "fed."
    """
}

test "three whole patches are too damp in 1952, but not in 1982" with scenarios {
  expect last_page(["", "imagine B1 A6 A7"], seed: 2) == "{too_damp}\n{all_silent}"
  expect last_page(["", "wait\n".repeat(3), "imagine B1 A6 A7"], seed: 4) == """
    In 1992 it would manage at least this much.
        The weather: "clearer. dense fog. not hot."
        The town: "rot. few people. no tears."
        Itself: "sated. a coin. tall one."
    """
}

test "a forecast goes by a scrubbing, in its letters and in its mood" with scenarios {
  expect last_page(["", "wait", "scrub F2", "imagine"], seed: 4) == """
    In 1972 it would manage at least this much.
        The weather: "ow."
        The town: "ohh."
        Itself: "ow."
    """
}

test "a long forecast is wrapped and indented as a reply is" with scenarios {
  page = last_page(["", "wait\n".repeat(8), "imagine"], seed: 5)
  lines = page.lines()
  expect lines.size > 4
  for line in lines[1..] { expect line == "    {line.trim()}" and line.size <= 76 }
}

test "imagine gives only the hint for a mistyped name, or else only the first refusal"
    with scenarios {
  (names, answer) = each(
    ("B1", "There's no need to water B1 again today."),
    ("C3 C3", "There's no need to water C3 again today."),
    ("A4 A6 A7", "It's too dark now to water A7. That will have to wait."),
    ("A4 B1 A6 A7", "There's no need to water B1 again today."),
    ("B1 G9", "Name a patch from A1 to F7, as in \"imagine C1\"."),
  )
  expect last_page(["", "water B1", "imagine {names}"], seed: 2) == answer
  expect last_page(["Rest in peace", "wait", "wait", "imagine D1"])
    == "The lichen already covers all of D1."
}

test "a plan can be typed back, and comes true" with scenarios {
  expect last_page(["", "plan weather"], seed: 2) == """
    Water E1, B3 and D3.
    In 1962 it would manage at least this much.
        The weather: "rain. not cold."
    """
  expect last_page(["", "Water E1, B3 and D3.", "imagine"], seed: 2) == """
    In 1962 it would manage at least this much.
        The weather: "rain. not cold."
        The town: "toil."
        Itself: "i drank."
    """
  arrival = last_page(["", "Water E1, B3 and D3.", "wait", "weather"], seed: 2)
  expect arrival.contains("\"rain. not cold.\"")
}

test "a plan goes by today's chores so far, and keeps within the daylight left" with scenarios {
  expect last_page(["", "wait", "Plan for the mill, will you?"], seed: 4) == """
    Water A2, B3 and F4.
    In 1972 it would manage at least this much.
        The town: "it ails. fewer."
    """
  expect last_page(["", "wait", "scrub F2", "plan itself"], seed: 4) == """
    Water A4 and E4.
    In 1972 it would manage at least this much.
        Itself: "fed. a coin."
    """
  arrival = last_page(["", "wait", "scrub F2", "Water A4 and E4.", "wait", "you"], seed: 4)
  expect arrival.contains("\"fed. a coin.\"")
  expect last_page(["", "wait\n".repeat(3), "water B1 A6", "plan rain"], seed: 4) == """
    Water A2.
    In 1992 it would manage at least this much.
        The weather: "cleaner air. grey mist. not hot."
    """
}

test "a plan with nothing to water forecasts things as they stand" with scenarios {
  expect last_page(["", "Water E1, B3 and D3.", "plan town"], seed: 2) == """
    No watering today is sure to help.
    In 1962 it would manage at least this much.
        The town: "toil."
    """
  expect last_page(["", "water B1 A6 A7", "plan weather"]) == """
    No watering today is sure to help.
    {too_damp}
    In 1962 it would manage at least this much.
        The weather: silence.
    """
  expect last_page(["Rest in peace", "plan town"]) == """
    No watering today is sure to help.
    In 1962 it would manage at least this much.
        The town: silence.
    """
  expect last_page(["Rest in peace", "wait\n".repeat(8), "plan you"]) == """
    No watering today is sure to help.
    In 2042 it would manage at least this much.
        Itself: "er."
    """
}

test "a plan stops at row 20, and imagine doesn't" with scenarios {
  inscription = "{"1".repeat(30)} ".repeat(20) + "the rain is so mild and stale"
  expect last_page([inscription, "plan weather"]) == """
    No watering today is sure to help.
    In 1962 it would manage at least this much.
        The weather: silence.
    """
  expect last_page([inscription, "imagine B21 D21"]) == """
    In 1962 it would manage at least this much.
        The weather: "mild."
        The town: "din."
        Itself: silence.
    """
}

test "a plan needs a topic" with scenarios {
  expect last_page(["", "plan"]) == "Name a topic, as in \"plan weather\"."
}

test "there's nothing to forecast at the last visit" with scenarios {
  typed = each("imagine", "imagine A1?", "imagine Z9", "imagine A1@", "plan", "plan town")
  expect last_page(["Rest in peace", "wait\n".repeat(9), typed])
    == "There is no next visit to think of."
}

test "a forecast costs no daylight, and doesn't change how the lichen grows" with scenarios {
  typed = each("imagine", "imagine C1 D2", "imagine C1 C1", "plan town")
  expect last_page(["", typed, "water B1 A6 A7", "wait"])
    == last_page(["", "water B1 A6 A7", "wait"])
}

test "the opening and the help list the commands" with scenarios {
  commands = """
    Ask it about the weather, the town or itself. Or:
      water B2    it will grow faster, and on that patch first
      scrub B2    clear that patch, and the crumbs take root elsewhere
      imagine B2  hear what that watering would let it say next time
      plan town   find the best patches to water for one question
      find S      see where a letter lies bare
      wait        come back in ten years
      look, help, quit
    """
  expect last_page(["Rest"]).ends_with(commands)
  expect last_page(["Rest", "help"]).starts_with(commands)
}

// With seed 2, it answers "rain. not cold." in 1962.
const until_first_words = "\nwater E1 B3 D3\nwait\nweather"

test "at the parting it says its first words again, whether or not I asked with a ?"
    with scenarios {
  expect last_page([until_first_words + each("", "?"), "quit"], seed: 2) == """
    You say goodbye. The lichen strains, but no sound comes. It lacks a U.
    Then it says again the first words that it ever said to you, in 1962.
        "rain. not cold."

    You go off down the lane, and leave the plaque to the weather.
    """
}

test "silences and grunts before its first words don't count, nor do answers after them"
    with scenarios {
  typed =
    "weather\nyou\nwater E1 B3 D3\nwait\nyou\nwait\nHow is the weather?\nyou\nwait\nwait\ntown"
  expect last_page(["", typed, "goodbye"], seed: 2) == """
    You say goodbye. After some thought, the lichen speaks of parting, you and
    what comes after.
        "ta ta. you are grown. i hold on."
    Then it says again the first words that it ever said to you, in 1962.
        "i drank."

    You go off down the lane, and leave the plaque to the weather.
    """
  expect last_page(["", "wait", "you", "weather", "town", "exit"]) == """
    You say goodbye. The lichen manages a wistful noise.
        "oh."
    Then it says again the first words that it ever said to you, in 1962.
        "feet."

    You go off down the lane, and leave the plaque to the weather.
    """
}

test "forecasts and the goodbye itself aren't first words" with scenarios {
  typed = "plan weather\nwater E1 B3 D3\nwait\nimagine\nwait\nwait\nwait"
  expect last_page(["", typed, "bye"], seed: 2) == """
    You say goodbye. After some thought, the lichen speaks of parting, you and
    what comes after.
        "ta ta. you are grown. i hold on."

    You go off down the lane, and leave the plaque to the weather.
    """
}

test "waiting at the last visit brings back its first words, from long ago or from today"
    with scenarios {
  typed = "weather\nwater D2\nwait\nweather\n{"wait\n".repeat(8)}weather"
  expect last_page(["", typed, "wait"], seed: 35) == """
    You say goodbye. As if it had been saving this up, the lichen speaks of
    parting, you and what comes after.
        "adieu. you are grey now. i shall spell your name when i have grown the
        letters."
    Then it says again the first words that it ever said to you, in 1962.
        "wet."

    Your granddaughter comes back and asks who you were talking to. You tell
    her. After a while, she unscrews her water bottle.
    """
  expect last_page(["", "wait\n".repeat(9), "town", "weather", "wait"], seed: 2) == """
    You say goodbye. As if it had been saving this up, the lichen speaks of
    parting, you and what comes after.
        "go easy, dear one. you are slow. i will remember you with the others."
    Then it says again the first words that it ever said to you, in 2042.
        "the mill wears green now. the young thrive here now. the lost rest."

    Your granddaughter comes back and asks who you were talking to. You tell
    her. After a while, she unscrews her water bottle.
    """
}

test "long first words are wrapped as any reply is" with scenarios {
  expect last_page(["", "wait\n".repeat(9), "town", "quit"], seed: 5).contains("""
    Then it says again the first words that it ever said to you, in 2042.
        "the mill wears green. the young take root here now. the dead rest at
        last."

    Your granddaughter
    """)
}

test "a goodbye can go on, but not as a question, and quit has to stand alone" with scenarios {
  (typed, answer) = each(
    ("Goodbye, lichen?", question_hint),
    ("quit stalling", "The lichen knows only the weather, the town and itself. (Or try \"help\".)"),
    ("Did you say goodbye to the rain", last_page([until_first_words], seed: 2)),
  )
  expect last_page([until_first_words, typed], seed: 2) == answer
}

test "a line that begins with goodbye or bye is the parting" with scenarios {
  typed = each("Goodbye, lichen", "Goodbye, and thank you", "Goodbye, and mind the rain")
  expect last_page([until_first_words, typed, "look"], seed: 2)
    == last_page([until_first_words, "quit"], seed: 2)
  expect last_page(["", "Bye for now.", "look"]) == """
    You say goodbye. The lichen manages a wistful noise.
        "eh."

    You go off down the lane, and leave the plaque to the weather.
    """
}

test "without a goodbye, it doesn't say its first words again" with scenarios {
  expect last_page([until_first_words, "goodbye?"], seed: 2) == question_hint
  expect not transcript([until_first_words, "goodbye?"], seed: 2).contains("first words")
}

test "it can't say its first words with letters that I've scrubbed off, until they grow back"
    with scenarios {
  expect last_page([until_first_words, "scrub B3", "quit"], seed: 2) == """
    You say goodbye. The lichen strains, but no sound comes. It lacks an H.
    Then it strains for the first words that it ever said to you, in 1962, but
    no sound comes. It lacks an A, a C and an L.

    You go off down the lane, and leave the plaque to the weather.
    """
  expect transcript([until_first_words, "scrub B3", "wait", "water B3", "wait", "quit"], seed: 2)
    .contains("ever said to you, in 1962. \"rain. not cold.\" You go off")
}
