test "each letter can be used once" {
  stock = Letters.in_text("SOOT")
  expect stock.after_spelling("too") == Letters.in_text("s")
  expect stock.after_spelling("toot") is none
}

test "spaces and punctuation are free" {
  expect Letters.in_text("ohno").after_spelling("oh, no.") == Letters {}
}

test "a letter is lacking once for each use that isn't covered" {
  expect Letters.in_text("mist").lacking_for("mosses") == Letters.in_text("eoss")
}

test "nothing is lacking just when the text can be spelled" (covered: Text, text: Text) {
  stock = Letters.in_text(covered)
  expect (stock.lacking_for(text).total() == 0) == (stock.after_spelling(text) is not none)
}
