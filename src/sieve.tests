// packed.stet says why a lichen has 177 letters at most.
type Owned = List<letters.Letter> where it.size <= 177

fn expect_exact(edit sieve: Sieve, answer: Answer, stock: Letters) {
  fullness = speech.reply(answer, stock, stock).fullness()
  sieve.refit(answer)
  expect sieve.might_beat(answer, stock, fullness - 1)
  expect not sieve.might_beat(answer, stock, fullness)
}

test "it lets through just the letters whose real reply is fuller" (answer: Answer, owned: Owned) {
  var stock = Letters { counts: [each(0, 1, 3, 30); 26] }
  for letter in owned { stock.counts[letter] += 1 }
  var sieve = Sieve.new(answer)
  expect_exact(edit sieve, answer, stock)
}

test "it follows an answer that changes, or whose openings need two blocks" (owned: Owned) {
  var stock = Letters { counts: [each(0, 2); 26] }
  for letter in owned { stock.counts[letter] += 1 }
  var sieve = Sieve.new([:untended, :speck, :you_old])
  expect_exact(edit sieve, [:watered, :speck, :you_old], stock)
  expect_exact(edit sieve, [:watered, :small, :you_old], stock)
  expect_exact(edit sieve, [:air_smoky, :rain, :mild], stock)
}
