// Reads printed pages back as a player would, using none of the code that printed them.
import unicode
import ./letters { Letters }
import ./plaque { Surface }

pub data Spot { glyph: Text, surface: Surface, patch: Text }

// The page's words, with the line breaks taken out.
pub fn prose(page: Str) -> Text { page.words().list().join(" ") }

pub fn between(text: Str, start: Str, end: Str) -> Text? {
  (inside, some(_)) = (try text.cut_text(start).1).cut_text(end) else return none
  inside
}

// The cells of the picture, in reading order. It can't read a glyph that's two columns wide.
pub fn picture(page: Str) -> List<Spot> {
  var spots = List<Spot>()
  for line in page.lines() {
    (label, some(row)) = line.cut_text("│") else continue
    marks = row.trim_suffix("│").char_list()
    expect marks.size == 60
    for column in 0..30 {
      (mark, texture) = (marks[column * 2], marks[column * 2 + 1])
      surface: Surface = match texture {
        ' ' => :bare
        '~' => :damp
        '_' => :scoured
        '▒' => :covered
        else => panic("{texture} isn't in the legend")
      }

      glyph = if mark == texture { " " } else { "{mark}" }
      expect glyph == if surface is :covered { unicode.lower(glyph) } else { unicode.upper(glyph) }
      patch = "{Char("ABCDEF"[column / 5])}{label.trim()}"
      spots.push(Spot { glyph: unicode.upper(glyph), surface, patch })
    }
  }

  spots
}

// The only accent that these tests carve.
fn Spot.plain(self) -> Text { @glyph.replace("Ë", "E") }

pub fn under_lichen(spots: [Spot]) -> Letters {
  Letters.in_text(spots.filter(spot => spot.surface is :covered).map(spot => spot.plain()).join(""))
}

// Reads "Its letters: a e×3 t".
pub fn its_letters(page: Str) -> Letters {
  if page.contains("It covers no letters.") { return Letters {} }

  (_, some(rest)) = page.cut_text("Its letters: ") else panic("the page has no letters")
  var spelled = ""
  for entry in rest.cut_text("\n\n").0.words() {
    (name, count) = entry.cut_text("×")
    spelled.add(name.repeat((count else "1").to_int() else panic("{entry} has no count")))
  }

  Letters.in_text(spelled)
}

// Reads "a C, 2 O's and another S", and checks that "another" and "more" are true of the picture.
pub fn letters_listed(list: Str, spots: [Spot]) -> Letters {
  var spelled = ""
  for item in list.replace(" and ", ", ").split_text(", ") {
    words = item.words().list()
    name = words[words.size - 1].trim_suffix("'s")
    has_some = under_lichen(spots).after_spelling(name) is not none
    expect name.size == 1 and has_some == (words.has("another") or words.has("more"))
    spelled.add(name.repeat(words[0].to_int() else 1))
  }

  Letters.in_text(spelled)
}

// The year of the first answer in words, and its indented lines just as they were printed.
pub fn first_words(pages: [Str]) -> (Text, Text)? {
  var year = ""
  for page in pages {
    if between(page, "~ ", ". You are ") is some(heading) { year = heading }
    if page.starts_with("You ask ") and prose(page).contains("the lichen speaks of") {
      return (year, page.lines().filter(line => line.starts_with("    ")).join("\n"))
    }
  }

  none
}

pub fn tells_whereabouts(page: Str, name: Str) -> Bool {
  text = prose(page)
  text.contains("{name} lies bare")
    or text.contains("{name} is already watered")
    or text.contains("has no {name}.")
    or text.contains("covers every {name}.")
}

// The places that a sentence lists, or no places if the page has no such sentence.
fn places_after(page: Str, opening: Str) -> List<Text> {
  named = between(prose(page), opening, ".") else return []
  named.replace(" and ", ", ").split_text(", ").map(place => "{place}")
}

fn patches_of(spots: [Spot]) -> List<Text> { Set.of(spots.map(spot => spot.patch)).keys() }

// Checks what the page says of where a letter lies against the picture.
pub fn expect_whereabouts(page: Str, name: Str, spots: [Spot]) {
  carved = spots.filter(spot => spot.plain() == name)
  expect prose(page).contains("The plaque has no {name}.") == carved.is_empty()
  expect prose(page).contains("It already covers every {name}.")
    == (not carved.is_empty() and carved.all(spot => spot.surface is :covered))

  damp = patches_of(carved.filter(spot => spot.surface is :damp))
  expect places_after(page, "{name} is already watered in ") == damp

  bare = patches_of(carved.filter(spot => spot.surface is :bare | :scoured))
  expected: List<Text> = if bare.size > 6 { bare[..6] + ["elsewhere"] } else { bare }
  expect places_after(page, "{name} lies bare in ") == expected
}

// A player who's told where a letter lies finds as many as are wanted, or else is warned.
pub fn expect_enough_or_warning(page: Str, name: Str, wanted: Int, spots: [Spot]) {
  carved = spots.filter(spot => spot.plain() == name)
  uncovered = carved.count(spot => spot.surface is not :covered)
  expect prose(page).contains("the plaque has only {carved.size} {name}")
    == (0 < uncovered < wanted)
}
