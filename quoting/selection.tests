const source = "Né, I can't go."

fn fates_for(spans: [(Size, Size)]) -> List<Fate> {
  select(Passage(source, []), spans.map(((start, end)) => Span { start, end })).fates
}

test "spans choose whole words, in any order, and may overlap" {
  expect fates_for([(12, 16), (0, 6), (3, 7)]) == [:kept, :kept, :omitted, :kept]
}

test "a span that doesn't choose whole words is refused" {
  expect fates_for([each((0, 17), (6, 5), (0, 2))]) fails :bad_span(_)
  expect fates_for([each((5, 10), (8, 12), (8, 8))]) fails :splits_word(_)
  expect fates_for([(0, 3), each((3, 5), (5, 5))]) fails :has_no_words(_)
  expect fates_for([]) fails :nothing_quoted
}

test "a phrase is found only as whole words" {
  text = "the hen he saw, he fed"
  words = Passage(text, []).words
  expect find_whole(text, words, "he", 0) == Span { start: 8, end: 10 }
  expect find_whole(text, words, "he", 9) == Span { start: 16, end: 18 }
  expect find_whole(text, words, each("en", "", "she"), 0) is none
  expect find_whole(text, words, "he", 99) is none
}
