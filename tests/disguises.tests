// However a negation was typeset, a reader still sees it, so cutting it has to draw a warning.
import ./helpers { warned }

test "typesetting doesn't hide a negation" {
  word = each("ne\u{200d}ver", "ne\u{200b}ver", "ne-\nver", "notᵃ", "𝐧𝐨𝐭", "canʻt")
  expect warned("|We| {word} |went|.") == ["cut_negation {word}"]
}

test "keeping half of a divided negation draws the warning" {
  expect warned("|He left with|-\nout |a permit|.") == ["cut_negation with-\nout"]
  expect warned("|He did|[n’t] |go|.") == ["cut_negation did[n’t"]
}
