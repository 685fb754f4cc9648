// A word is kept or cut whole, and is the same word however it's typeset.
import quotetrim { check }
import ./helpers { trace_of, trim }

const apostrophes: List<Text> = ["'", "’", "‘", "‛", "ʼ", "´", "`", "′", "\u{ff07}"]
const hyphens: List<Text> = ["-", "\u{2010}", "\u{2011}"]
const invisible_joiners: List<Text> = ["", "\u{ad}", "\u{200c}", "\u{200d}", "\u{2060}"]

test "no shape of joiner divides a word, and each matches the others" {
  shapes = each(apostrophes, hyphens, invisible_joiners)
  shape = each(shapes)
  source = "So we{shape}ll go"
  expect trim("|So we|{shape}ll go") fails :splits_word(_)
  expect check(source, "So we") is :unfaithful(:not_in_source(_))
  for other in shapes {
    found = trace_of(source, "So we{other}ll go")
    expect found.changes.is_empty() and found.warnings.is_empty()
  }
}
