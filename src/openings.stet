// Finds the fullest opening that a stock of letters can spell, without trying them one at a time.
//
// The openings are sorted, fullest first, and each has a bit in a mask. For each letter and count,
// a mask marks the openings that need no more of that letter. So those that a stock can spell are
// marked in all 26 of its masks, and the first of them is the fullest.
import masks
import ./letters { Letter }
import ./packed { Counts }

// One way to tell each fact of an answer but the last.
pub data Opening { counts: Counts = [0; 32], fullness: Size = 0 }

pub spec fn Opening.is_within(self, stock: Counts) -> Bool {
  every letter in 0..26 { @counts[letter] <= stock[letter] }
}

// Most answers' openings fit in one block, and the rest in two.
const mask_words = 16
const block_size = mask_words * 64

// A bit for each opening in a block.
type Mask = [u64; mask_words]

spec fn is_marked(mask: Mask, at: Int) -> Bool { has_bit(mask[at / 64], at % 64) }

// The mask marks each opening that needs no more of the letter than `count`.
spec fn marks_affordable(mask: Mask, openings: [Opening], letter: Int, count: Int) -> Bool {
  every at, opening in openings {
    if opening.counts[letter] <= count { is_marked(mask, at) }
  }
}

// `affordable` has a mask for each letter and count, unless that count is enough for every opening.
type Block { openings: List<Opening>, affordable: List<List<Mask>> }
  claim @openings.size <= block_size and @affordable.size == 26
  claim every at, opening in @openings {
    every later in at..@openings.size { @openings[later].fullness <= opening.fullness }
  }

  claim every letter, by_count in @affordable {
    every count, mask in by_count { marks_affordable(mask, @openings, letter, count) }
  }

pub type Index { blocks: List<Block> }

pub spec fn Index.has(self, opening: Opening) -> Bool {
  any block in @blocks { block.openings.has(opening) }
}

pub fn Index.of(openings: [Opening]) -> Index {
  claim every opening in openings { result.has(opening) }

  blocks = List.filled_by(
    openings.size.ceil_div(block_size),
    number => Block.of(openings[number * block_size..].first_items(block_size)),
  )
  Index { blocks }
}

fn Block.of(unsorted: [Opening]) -> Block {
  require unsorted.size <= block_size

  claim every opening in unsorted { result.openings.has(opening) }

  openings = unsorted.sorted_by(opening => -opening.fullness)
  Block { openings, affordable: List.filled_by(26, letter => masks_by_count(openings, letter)) }
}

fn masks_by_count(openings: [Opening], letter: Letter) -> List<Mask> {
  require openings.size <= block_size

  claim every count, mask in result { marks_affordable(mask, openings, letter, count) }

  enough = openings.map(opening => opening.counts[letter]).max() else 0
  List.filled_by(enough, count => affordable_mask(openings, letter, count))
}

fn affordable_mask(openings: [Opening], letter: Letter, count: Int) -> Mask {
  require openings.size <= block_size

  claim marks_affordable(result, openings, letter, count)

  var mask: Mask = [0; mask_words]
  for word in 0..mask_words {
    mask[word] = masks.bitmask_x64(
      bit => openings.get(word * 64 + bit) is some(opening) and opening.counts[letter] <= count
    )
  }

  mask
}

// The fullness of the fullest opening that the stock can spell, or 0 if there's none.
pub inline fn Index.top_fullness(self, stock: Counts) -> Size {
  claim every opening: Opening {
    if @has(opening) and opening.is_within(stock) { opening.fullness <= result }
  }

  var best: Size = 0
  for block in @blocks { best = max(best, block.top_fullness(stock)) }

  best
}

spec fn Block.has_none_above(self, stock: Counts, limit: Int) -> Bool {
  every opening in @openings {
    if opening.is_within(stock) { opening.fullness <= limit }
  }
}

// A plan spends most of its time here.
inline fn Block.top_fullness(self, stock: Counts) -> Size {
  claim @has_none_above(stock, result)

  var left: Mask = [u64.max_value(); mask_words]
  for letter in 0..26 {
    invariant every at, opening in @openings {
      if opening.is_within(stock) { is_marked(left, at) }
    }

    if @affordable[letter].get(stock[letter]) is some(mask) { left = marked_in_both(left, mask) }
  }

  first = first_marked(left) else return 0
  @openings[first].fullness
}

inline fn marked_in_both(a: Mask, b: Mask) -> Mask {
  claim every at in 0..block_size {
    is_marked(result, at) == (is_marked(a, at) and is_marked(b, at))
  }

  var both = a
  for word in 0..mask_words { both[word] &= b[word] }
  both
}

inline fn first_marked(mask: Mask) -> Size? {
  claim every at in 0..block_size {
    if is_marked(mask, at) { result is some(first) and first <= at }
  }

  for word, bits in mask {
    if bits != 0 { return word * 64 + masks.first_set_bit(bits) }
  }

  none
}
