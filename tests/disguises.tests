// However a negation was typeset, a reader still sees it, so cutting it has to draw a warning.
import quotetrim { Concern, Style, english_negations, quote }
import unicode
import ./helpers { Request, warned }

test "typesetting doesn't hide a negation" {
  word = each("ne\u{200d}ver", "ne\u{200b}ver", "ne-\nver", "notᵃ", "𝐧𝐨𝐭", "canʻt")
  expect warned("|We| {word} |went|.") == ["cut_negation {word}"]
}

test "keeping half of a divided negation draws the warning" {
  expect warned("|He left with|-\n\nout |a permit|.") == ["cut_negation with-\n\nout"]
  expect warned("|He left with|-\nout |a permit|.") fails :splits_word(_)
  expect warned("|He did|[n’t] |go|.") == ["cut_negation did[n’t"]
}

table Typeface | small_a: Int | after_letter: Str {
  plain        | 0x61         | ""
  capitals     | 0x41         | ""
  full_width   | 0xff41       | ""
  bold         | 0x1d41a      | ""
  underlined   | 0x61         | "\u{332}"
}

table Interruption | text: Str {
  nothing          | ""
  joiner           | "\u{200d}"
  invisible_space  | "\u{200b}"
  several          | "\u{2060}\u{200e}\u{fe0f}"
  line_break       | "-\n"
  soft_line_break  | "\u{ad}\r\n  "
}

table Footnote | marker: Str {
  absent       | ""
  number       | "¹"
  letter       | "ᵃ"
  bracketed    | "[a]"
}

data Setting { typeface: Typeface, before: Interruption }

fn Setting.applied_to(self, c: Char) -> Text {
  if c == '\'' { return "{@before.text}’" }
  letter = Char.of(u32(@typeface.small_a + Int(c) - 0x61)) else panic("it's a letter")
  "{@before.text}{letter}{@typeface.after_letter}"
}

test "each negation draws a warning just when it's cut, however each letter is set" (
  settings: [Setting; 9],
  footnote: Footnote,
) {
  for negation in english_negations {
    var word = ""
    for at, c in negation.char_list() { word.add(settings[at].applied_to(c)) }
    expect not warned("|We| {word}{footnote.marker} |went|.").is_empty()

    kept = Request("|We {word}{footnote.marker} went| home.")
    expect quote(kept.source, kept.keep).warnings
        .filter(
          warning => not (warning.concern is :guessed_hyphen and warning.excerpt.contains("-\n"))
        )
        .map(warning => warning.concern)
      == List.filled(if footnote is :bracketed { 1 } else { 0 }, Concern.source_brackets)
  }
}

test "no invisible character hides a negation, inside it or beside it" {
  for code in 0..0xe0200 {
    c = Char.of(u32(code)) else continue
    if not unicode.is_default_ignorable(c) { continue }
    expect warned("|We| ne{c}ver |went|.") == ["cut_negation ne{c}ver"]

    // A soft hyphen is only ever inside a word.
    expect warned("|We| not{c}ice |it|.").is_empty() == (c == '\u{ad}')
  }
}

test "an earlier editor's brackets don't hide a negation, wherever they are" {
  for word in english_negations {
    for end in 1..=word.size {
      for start in 0..end {
        edited = "{word[..start]}[{word[start..end]}]{word[end..]}"
        expect not warned("|We| {edited} |went|.").is_empty()
        expect not warned("|We| {edited}[a] |went|.").is_empty()
      }
    }
  }
}

test "a style's own phrase is found however it's set" {
  request = Request("|It is| in-\nsufﬁcient  forᵇ |us|.")
  quotation = quote(request.source, request.keep, style: Style { negations: ["insufficient for"] })
  expect quotation.warnings.map(warning => warning.excerpt) == ["in-\nsufﬁcient  forᵇ"]
}

test "other words aren't taken for negations" {
  words = each("with out", "with - out", "with—out", "𝐤𝐧𝐨𝐭", "Nō", "No\u{304}", "cant", "№")
  expect warned("|We| {words} |went|.").is_empty()
}
