fn found(text: Str, phrase: Str, from: Size) -> Span? {
  find_whole(text, find_words(text), phrase, from, [])
}

test "a phrase is found only as whole words" {
  text = "the hen he saw, he fed"
  expect found(text, "he", 0) == Span { start: 8, end: 10 }
  expect found(text, "he", 9) == Span { start: 16, end: 18 }
  expect found(text, each("en", "", "she"), 0) is none
  expect found(text, "he", 99) is none
}
