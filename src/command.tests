import ./plaque { Plaque }
import ./sample_games { new_game }

test "questions are asked in ordinary words" {
  expect parse(each("weather", "How's the WEATHER?", "are you cold")) == :ask(:weather)
  expect parse(each("ask about the town", "What do you make of the mill?")) == :ask(:town)
  expect parse(each("itself", "How are you?", "hello")) == :ask(:itself)
  expect parse(each("what is six times nine", "tell me about Mars")) == :unknown
}

test "a question about the temperature or the townsfolk isn't taken for one about the lichen" {
  expect parse("Can you tell me the temperature?") == :ask(:weather)
  expect parse("What do you know of the townsfolk?") == :ask(:town)
}

test "each subject that the narrator names can be asked about by that name" {
  topic = each(Topic.all)
  opening = each("", "What about ", "Can you tell me about ")
  state = new_game("Rest", 1)
  for subject in state.full_answer(topic).map(fact => fact.subject) {
    expect (subject, parse("{opening}{subject.title}?")) == (subject, :ask(topic))
  }
}

test "each kind of weather can be asked about by its noun or its adjective, whoever is asked" {
  (nouns, adjective) = each(
    ("sun", "sunny"),
    ("cloud clouds", "cloudy"),
    ("rain", "rainy"),
    ("snow", "snowy"),
    ("fog", "foggy"),
    ("mist", "misty"),
    ("wind", "windy"),
    ("storm", "stormy"),
    ("frost", "frosty"),
  )
  (before, after) =
    each(("", ""), ("Do you expect ", "?"), ("Lichen, will the town be ", " today?"))
  for word in "{nouns} {adjective}".words() {
    expect (word, parse("{before}{word}{after}")) == (word, :ask(:weather))
  }
}

test "a question with 'you' and no other cue is about the lichen" {
  expect parse("Do you think it will hail?") == :ask(:itself)
}

test "a chore takes any number of patches" {
  expect parse("Water B2, and c3") == :tend(:water, :listed(["b2", "c3"]))
  expect parse("scrub patch a1") == :tend(:scrub, :listed(["a1"]))
  expect parse("scrub") == :tend(:scrub, :listed([]))
}

test "a stray character garbles the names, wherever it stands" {
  expect parse(each("scrub E1@", "# scrub E1", "scrub B2 & C2")) == :tend(:scrub, :garbled)
  expect parse("imagine #") == :imagine(:garbled)
}

test "imagine reads its names as water does, with or without a question mark" {
  expect parse("Imagine patches b1 and D2{each("", "?")}") == :imagine(:listed(["b1", "d2"]))
  expect parse(each("imagine", "imagine?")) == :imagine(:listed([]))
  expect parse("imagine the weather") == :imagine(:listed(["the", "weather"]))
  expect parse("Can you imagine the weather?") == :ask(:weather)
}

test "plan finds its topic by the usual cues" {
  expect parse(each("plan weather", "plan rain?", "plan for the town's air")) == :plan(:weather)
  expect parse("Plan for the mill, will you?") == :plan(:town)
  expect parse(each("plan itself", "plan you")) == :plan(:itself)
  expect parse(each("plan", "plan?", "plan B2", "plan goodbye")) == :plan(none)
}

test "find takes one letter" {
  expect parse("find C") == :find(2)
  expect parse(each("find", "find 7", "find cat", "find a b")) == :find(none)
}

// The letter on a plaque with just that inscription, if it takes up one cell.
fn lone_letter(inscription: Str) -> Letter? {
  carved = (try Plaque.carve(inscription)).cells.filter(cell => cell.glyph != " ")
  if carved.size == 1 { carved[0].letter } else { none }
}

// These blocks have the accented and styled letters, and the signs that stand for letters.
test "find takes a character just as the plaque does" {
  (first, end) = each((0, 0x3400), (0xa700, 0xa800), (0xfb00, 0x10000), (0x1cc00, 0x1f200))
  for code in first..end {
    char = Char.of(u32(code)) else panic("none of these is a surrogate")
    expect (code, parse("find {char}")) == (code, :find(lone_letter("{char}")))
  }
}

test "a letter can have any marks on it, and punctuation around it" {
  letter = each("e", "É", "ǿ", "İ", "Ｒ", "Ⓐ", "ⅴ", "𝐞")
  marked = letter + each("", "\u{301}", "\u{323}\u{304}", "\u{fe0f}")
  (before, after) = each(("find ", ""), ("FIND: ", "?"), ("Find “", "”."))
  expect lone_letter(marked) is not none
  expect parse(before + marked + after) == :find(lone_letter(marked))
  expect parse("{before}{marked}{each("", " ")}{letter}{after}") == :find(none)
}

test "a question doesn't pass ten years or end the game by accident" {
  expect parse("Wait, is it raining?") == :ask(:weather)
  expect parse("quit the mill, did they?") == :ask(:town)
  expect parse(each("wait", "next", "Next!", "Wait ten years.")) == :wait
  expect parse("Goodbye!") == :quit
}

// Any command or cue might be taken for the meaning of the line.
const known_words: List<Text> = "water scrub imagine plan find look help wait quit B2".words()
    .map(word => "{word}")
  + cues.flat_map(cue => cue.1.words().map(word => "{word}"))

test "a line is a goodbye if that's its first word, whatever follows" (
  picks: List<u8>,
  rest: Text,
) {
  words = picks.map(pick => known_words[Int(pick) % known_words.size]).join(" ")
  line = "{each("goodbye", " Bye,", "\"GOODBYE!\"")} {words} {rest}"
  expect parse(line) == if line.has('?') { Command.question_about_acting } else { Command.quit }
}

test "no other line of several words ends the game" {
  word = known_words[each(0..known_words.size)]
  for line in ["quit {word}", "exit {word}", "{word} goodbye", "{word} bye", "goodbyes {word}"] {
    expect (line, parse(line) is :quit) == (line, false)
  }
}

test "a question mark anywhere holds back a chore, a wait or a goodbye" {
  line = each("water B2", "scrub a1 and z9", "scrub", "next", "wait ten years", "quit", "bye")
  for asked in ["{line}?", "?{line}", "{line.replace(" ", " ? ")} ?!"] {
    expect (asked, parse(asked)) == (asked, :question_about_acting)
  }
}

test "a question mark makes no difference to any other line" {
  line = each("find S", "find", "look", "letters", "help", "weather", "wait for rain", "sing")
  expect parse("{line}?") == parse(line)
}

expect parse(" ") == :blank
expect parse("?") == :help
expect parse("look at the plaque") == :look
