// Names the letters that the lichen has or wants, and says where they lie.
part of narrator

const places_named = 6

fn advice_text(given: Advice, stone: Plaque, year: Int) -> Text {
  (opening, wanted) = match given {
    :to_answer(needed) => ("To answer this in {year}, it will need", needed)
    :to_say_more(wished) => ("In {year} it could say more if it gained", wished)
  }

  "{opening} {listed(wanted, stone.covered_letters())}. {whereabouts(stone, wanted)}"
}

fn whereabouts(stone: Plaque, wanted: Letters) -> Text {
  carved = stone.carved_letters()
  covered = stone.covered_letters()
  var sentences = List<Text>()
  for letter in Set.of(wanted.list()) {
    sentences.push(place_of(stone, letter))
    count = carved.counts[letter]
    if 0 < count - covered.counts[letter] < wanted.counts[letter] {
      name = "{letters.capital(letter)}"
      sentences.push("But the plaque has only {count.with_noun(name, "{name}'s")}.")
    }
  }

  sentences.join(" ")
}

pub fn place_of(stone: Plaque, letter: Letter) -> Text {
  name = letters.capital(letter)
  if stone.carved_letters().counts[letter] == 0 { return "The plaque has no {name}." }

  var sentences = List<Text>()
  watered = stone.patches_with(letter, [:damp]).map(patch => patch.name())
  if not watered.is_empty() {
    sentences.push("{name} is already watered in {series(watered)}.")
  }

  // Scrubbed stone can still be watered, so it counts as bare.
  bare = stone.patches_with(letter, [:bare, :scoured])
  var places = bare.first_items(places_named).map(patch => patch.name())
  if bare.size > places_named { places.push("elsewhere") }
  if not bare.is_empty() { sentences.push("{name} lies bare in {series(places)}.") }

  if sentences.is_empty() { "It already covers every {name}." } else { sentences.join(" ") }
}

// As in "a e×3 t".
fn tally(stock: Letters) -> Text {
  var entries = List<Text>()
  for letter, count in stock.counts {
    name = letters.capital(letter).lower_ascii()
    if count > 0 {
      entries.push(if count == 1 { "{name}" } else { "{name}×{count}" })
    }
  }

  entries.join(" ")
}

// As in "a C, 2 O's and another S".
fn listed(wanted: Letters, covered: Letters) -> Text {
  var entries = List<Text>()
  for letter, count in wanted.counts {
    if count > 0 {
      entries.push(amount(count, letters.capital(letter), covered.counts[letter] > 0))
    }
  }

  series(entries)
}

fn amount(count: Int, name: Char, has_some: Bool) -> Text {
  match (count, has_some) {
    (1, true) => "another {name}"
    (1, false) => if "AEFHILMNORSX".contains("{name}") { "an {name}" } else { "a {name}" }
    (_, true) => "{count} more {name}'s"
    (_, false) => "{count} {name}'s"
  }
}

expect tally(Letters.in_text("tee ae")) == "a e×3 t"
expect listed(Letters.in_text("h"), Letters {}) == "an H"
expect listed(Letters.in_text("coos"), Letters {}) == "a C, 2 O's and an S"
expect listed(Letters.in_text("oos"), Letters.in_text("so")) == "2 more O's and another S"
expect listed(Letters.in_text("mmm"), Letters {}) == "3 M's"
