import ../text/passage { Passage }

test "a phrase is found only as whole words" {
  text = "the hen he saw, he fed"
  words = Passage(text, []).words
  expect find_whole(text, words, "he", 0) == Span { start: 8, end: 10 }
  expect find_whole(text, words, "he", 9) == Span { start: 16, end: 18 }
  expect find_whole(text, words, each("en", "", "she"), 0) is none
  expect find_whole(text, words, "he", 99) is none
}
