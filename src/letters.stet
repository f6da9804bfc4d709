// A stock of letters, such as those under the lichen, and what can be spelled with it.

// A position in the alphabet, where 0 is A.
pub type Letter = Int where 0 <= it < 26

pub data Letters { counts: [Size; 26] = [0; 26] }

// How often the text uses the letter, in either case.
pub spec fn occurrences(text: [u8], letter: Int) -> Int {
  text.count(byte => Int(byte) == Int('a') + letter or Int(byte) == Int('A') + letter)
}

pub spec fn can_spell(stock: Letters, text: [u8]) -> Bool {
  every letter in 0..26 { occurrences(text, letter) <= stock.counts[letter] }
}

pub fn letter_of(byte: u8) -> Letter? {
  match byte {
    'a'..='z' => Int(byte - 'a')
    'A'..='Z' => Int(byte - 'A')
    else => none
  }
}

pub fn capital(letter: Letter) -> Char { Char('A' + u8(letter)) }

pub fn Letters.in_text(text: Str) -> Letters {
  claim every letter in 0..26 { result.counts[letter] == occurrences(text.bytes, letter) }

  var found = Letters {}
  for byte in text.bytes {
    if letter_of(byte) is some(letter) { found.counts[letter] += 1 }
  }

  found
}

pub fn Letters.total(self) -> Int { @counts.sum() }

pub fn Letters.plus(self, more: Letters) -> Letters {
  claim every letter in 0..26 {
    result.counts[letter] == @counts[letter] + more.counts[letter]
  }

  var both = self
  for letter in 0..26 { both.counts[letter] += more.counts[letter] }
  both
}

// Returns what is left after spelling the text, or none if the letters run out. Spaces and
// punctuation are free.
pub fn Letters.after_spelling(self, text: Str) -> Letters? {
  claim (result is not none) == can_spell(self, text.bytes)
  claim if result is some(rest) {
    every letter in 0..26 {
      rest.counts[letter] == @counts[letter] - occurrences(text.bytes, letter)
    }
  }

  needed = Letters.in_text(text)
  var left = self
  for letter in 0..26 {
    left.counts[letter] = try Size.of(@counts[letter] - needed.counts[letter])
  }

  left
}

// Returns the letters that would have to be added to spell the text.
pub fn Letters.lacking_for(self, text: Str) -> Letters {
  claim every letter in 0..26 {
    result.counts[letter] == max(occurrences(text.bytes, letter) - @counts[letter], 0)
  }

  needed = Letters.in_text(text)
  var lacking = Letters {}
  for letter in 0..26 {
    lacking.counts[letter] = max(needed.counts[letter] - @counts[letter], 0)
  }

  lacking
}

// The letters in alphabetical order, with repeats.
pub fn Letters.list(self) -> List<Letter> {
  var all = List<Letter>()
  for letter, count in @counts { all.grow_by(count, letter) }
  all
}
