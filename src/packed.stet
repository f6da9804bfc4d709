// Letters with a byte for each count, so that a whole stock fits in one vector.
import ./letters { Letters }

// A count for each letter, padded with zeros.
//
// A byte is enough, since the lichen never covers more than 177 cells, and a forecast counts no
// more than it will cover. The vigor in history.stet adds up to 123 cells. Nine visits of three
// waterings add 54, at two each, and scrubbing only moves cells. packed.tests checks this sum.
pub type Counts = [u8; 32]

pub fn of(stock: Letters) -> Counts {
  claim every at in 0..32 {
    result[at] == if at < 26 { stock.counts[at] } else { 0 }
  }

  var counts: Counts = [0; 32]
  for letter in 0..26 { counts[letter] = u8(stock.counts[letter]) }
  counts
}

pub spec fn is_enough(stock: Counts, wanted: Counts) -> Bool {
  every at in 0..32 { wanted[at] <= stock[at] }
}

// With a bit for each letter, it's one vector compare.
pub inline fn has_all(stock: Counts, wanted: Counts) -> Bool {
  claim if is_enough(stock, wanted) { result }

  var lacking: u32 = 0
  for at in 0..32 {
    lacking |= if wanted[at] > stock[at] { u32(1) << at } else { 0 }
  }

  lacking == 0
}

pub inline fn plus(stock: Counts, more: Counts) -> Counts {
  claim every at in 0..32 { result[at] == stock[at] + more[at] }

  var both = stock
  for at in 0..32 { both[at] += more[at] }
  both
}

pub inline fn minus(stock: Counts, used: Counts) -> Counts {
  claim every at in 0..32 { result[at] == stock[at] - used[at] }

  var left = stock
  for at in 0..32 { left[at] -= used[at] }
  left
}
