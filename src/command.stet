// Works out what the player wants from a line of ordinary words.
import unicode
import ./answers { Topic }
import ./carving
import ./letters { Letter }
import ./patch_names { PatchNames }
import ./plaque { Chore }

pub type Command =
  | ask(Topic)
  | tend(Chore, PatchNames)
  | imagine(PatchNames)
  | plan(Topic?)
  | find(Letter?)
  | look
  | wait
  | help
  | quit
  | question_about_acting  // such as "Wait?" or "scrub B2?"
  | blank
  | unknown

pub fn parse(line: Str) -> Command {
  if line.trim() == "?" { return :help }

  command = read_words(line)
  if line.has('?') and command is :tend(_, _) | :wait | :quit { return :question_about_acting }
  command
}

fn read_words(line: Str) -> Command {
  lowered = unicode.lower(line)
  words = words_in(lowered, char => is_letter_or_digit(char))
  match words {
    [] => :blank
    ["water", ..] => :tend(:water, patch_names.read(words[1..], line))
    ["scrub", ..] => :tend(:scrub, patch_names.read(words[1..], line))
    ["imagine", ..] => :imagine(patch_names.read(words[1..], line))
    ["plan", ..] => :plan(topic_of(words[1..]))
    ["find", ..] => :find(letter_sought(line))
    ["look", ..] | ["letters"] => :look
    ["help", ..] => :help
    // These can't be undone, so a question that begins with "wait" mustn't count.
    ["wait" | "next"] | ["wait", "a", "decade"] | ["wait", "ten" | "10", "years"] => :wait
    ["quit" | "exit"] | ["bye" | "goodbye", ..] => :quit
    else => if topic_of(words) is some(topic) { :ask(topic) } else { :unknown }
  }
}

fn words_in(line: Str, is_in_word: fn(Char) -> Bool) -> List<Str> {
  unicode.split_where(line, char => not is_in_word(char)).filter(word => not word.is_empty())
}

fn is_letter_or_digit(char: Char) -> Bool { unicode.is_letter(char) or char.is_digit() }

// Unicode doesn't call a sign such as Ⓐ or Ⅴ a letter, but it's carved as one.
fn letter_sought(line: Str) -> Letter? {
  words =
    words_in(line, char => is_letter_or_digit(char) or carving.carved_letter("{char}") is not none)
  [_, word] = words else return none
  carving.carved_letter(word)
}

// The first topic that matches wins, since any question may have "you" in it.
const cues: List<(Topic, Text)> = [
  (:weather, "weather air sky rain raining sun sunny snow snowing fog foggy mist wind windy"),
  (:weather, "temperature cold warm hot smoke smog soot"),
  (:weather, "cloud clouds cloudy rainy snowy misty storm stormy frost frosty"),
  (:town, "town mill factory works chimneys people workers men women children folk street lane"),
  (:town, "townsfolk news dead died memorial plaque names"),
  (:itself, "you your yourself itself self lichen hello hi keeping size"),
]

fn topic_of(words: [Str]) -> Topic? {
  cues.first_where(cue => cue.1.words().any(word => words.has(word))).map(cue => cue.0)
}
