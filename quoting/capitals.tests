import ../text/spelling { plain_spelling, stands_for }
import ../text/words { Span, find_words }

test "every letter that has two cases reads back once it's changed" {
  opening = each(Opening.capital, Opening.lowercase)
  for code in 0..0x1f000 {
    letter = Char.of(u32(code)) else continue
    if unicode.title_char(letter) == unicode.lower_char(letter) { continue }
    for ending in ["x", "\u{301}x", "\u{307}x", "\u{ad}\u{301}x", "\u{1f3fb}x"] {
      word = "{letter}{ending}"
      changed = recased(word, opening)
      expect find_words(changed) == [Span { start: 0, end: changed.size }]
      expect stands_for(plain_spelling(changed), plain_spelling(word))
    }
  }
}
