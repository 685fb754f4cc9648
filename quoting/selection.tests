const source = "Né, I can't go."

fn fates_for(spans: [(Size, Size)]) -> List<Fate> {
  select(Passage(source, []), spans.map(((start, end)) => Span { start, end })).fates
}

test "spans choose whole words, in any order, and may overlap" {
  expect fates_for([(12, 16), (0, 6), (3, 7)]) == [:kept, :kept, :omitted, :kept]
}

test "a span that doesn't choose whole words is refused" {
  expect fates_for([each((0, 17), (6, 5), (0, 2))]) fails :bad_span(_)
  expect fates_for([each((5, 10), (8, 12), (8, 8))]) fails :splits_word(_)
  expect fates_for([(0, 3), each((3, 5), (5, 5))]) fails :has_no_words(_)
  expect fates_for([]) fails :nothing_quoted
}
