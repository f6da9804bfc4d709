// The patches that a line names after "water", "scrub" or "imagine".
import ./plaque { Patch, Plaque }

pub type PatchNames =
  | listed(List<Text>)
  | garbled  // The line has a stray character, so there's no telling which patches were meant.

// `words` are those after the command, but a stray character counts anywhere in the line.
pub fn read(words: [Str], line: Str) -> PatchNames {
  if line.chars.any(char => is_stray(char)) { return :garbled }
  :listed(words.filter(word => word is not "and" | "patch" | "patches").map(word => "{word}"))
}

fn is_stray(char: Char) -> Bool {
  not char.is_space()
    and char is not 'A'..='Z' | 'a'..='z' | '0'..='9' | ',' | '.' | ';' | ':' | '!' | '?' | '-'
}

// Returns none if anything is mistyped. That cancels the whole line, since scrubbing can't be
// undone.
pub fn PatchNames.look_up(self, stone: Plaque) -> List<Patch>? {
  :listed(names) = self else return none
  patches = names.filter_map(name => stone.patch_named(name))
  if patches.size < names.size { none } else { patches }
}

pub spec fn PatchNames.are_mistyped(self, stone: Plaque) -> Bool {
  :listed(names) = self else return true
  any name in names { stone.patch_named(name) is none }
}

// The cell lies in one of the named patches.
pub spec fn PatchNames.hold(self, stone: Plaque, at: Int) -> Bool {
  self is :listed(names)
    and any name in names { stone.patch_named(name) is some(patch) and patch.holds(at) }
}
