// The classes of characters that the rest of the reading goes by, and how to get at one in a text.
import unicode

pub fn is_word_char(c: Char) -> Bool { is_alphanumeric(c) or is_symbol(c) }

pub fn is_alphanumeric(c: Char) -> Bool {
  if Int(c) < 128 { return c is 'a'..='z' | 'A'..='Z' | '0'..='9' }
  unicode.is_letter(c) or is_accent(c) or is_numeral(c)
}

pub fn is_capital(c: Char) -> Bool { unicode.category(c) is :uppercase_letter | :titlecase_letter }

// This takes in all that `is_digit_or_fraction` does, and others such as "²" and "Ⅳ".
pub fn is_numeral(c: Char) -> Bool {
  if Int(c) < 128 { return c is '0'..='9' }
  unicode.category(c) is :decimal_number | :letter_number | :other_number
}

pub fn is_digit_or_fraction(c: Char) -> Bool {
  unicode.is_digit(c) or c is '¼'..='¾' | '⅐'..='⅞' | '↉'
}

pub fn is_superscript(c: Char) -> Bool { c is '⁰' | '¹' | '²' | '³' | '⁴'..='⁹' }

pub fn is_currency(c: Char) -> Bool { unicode.category(c) is :currency_symbol }

// Symbols count as words, since dropping one changes what was said.
pub fn is_symbol(c: Char) -> Bool {
  c is '%' | '‰' | '&' | '#' | '@' | '§' | '¶'
    or c is '\u{1f3fb}'..='\u{1f3ff}'  // These are the skin tones of emoji.
    or unicode.category(c) is :math_symbol | :currency_symbol | :other_symbol
}

pub fn is_accent(c: Char) -> Bool {
  unicode.category(c) is :nonspacing_mark | :spacing_mark | :enclosing_mark
}

pub const soft_hyphen: Char = '\u{ad}'

pub fn is_hyphen(c: Char) -> Bool { c is '-' | '\u{2010}' | '\u{2011}' or c == soft_hyphen }

// A word can be broken at one of these, but never at an em dash.
pub fn is_hyphen_or_en_dash(c: Char) -> Bool { is_hyphen(c) or c == '–' }

// This takes in the em dash and every hyphen but the soft one.
pub fn is_visible_hyphen_or_dash(c: Char) -> Bool { c is '-' | '\u{2010}'..='\u{2015}' }

// Whether a minus sign is ever set as this character.
pub fn is_minus(c: Char) -> Bool { c is '-' | '\u{2010}'..='\u{2013}' | '−' }

pub fn is_prime(c: Char) -> Bool { c is '′' | '\u{2033}' | '‴' }

// Inside a word, an accent or a prime is often typed for one.
pub fn is_apostrophe(c: Char) -> Bool { c is '\'' | '’' | '‘' | '‛' | '´' | '`' | '′' | '\u{ff07}' }

pub fn is_invisible_joiner(c: Char) -> Bool {
  c is '\u{200c}' | '\u{200d}' | '\u{2060}' or c == soft_hyphen
}

pub const spaces_and_tabs = ascii_set(" \t")

// This takes in `spaces_and_tabs`, and spaces of other kinds, such as the no-break one.
pub fn is_space_within_line(c: Char) -> Bool {
  c == '\t' or unicode.category(c) is :space_separator
}

// Returns a word's first character along with its accents, and then the rest of the word.
pub fn split_initial(word: Str) -> (Str, Str) {
  var after_first = word
  _ = after_first.next_char()
  (_, rest) = unicode.split_prefix_where(after_first, is_accent)

  (word[..word.size - rest.size], rest)
}

pub fn char_at(text: Str, at: Int) -> Char? {
  var rest = text[at..]
  rest.next_char()
}

pub fn char_before(text: Str, at: Int) -> Char? {
  var before = text[..at]
  before.next_back()
}
