type Owned = List<letters.Letter> where it.size <= 177

test "it lets through just the letters whose real reply is fuller" (answer: Answer, owned: Owned) {
  var stock = Letters { counts: [each(0, 1, 3, 30); 26] }
  for letter in owned { stock.counts[letter] += 1 }
  fullness = speech.reply(answer, stock, stock).fullness()
  expect might_beat(answer, stock, fullness - 1)
  expect not might_beat(answer, stock, fullness)
}
