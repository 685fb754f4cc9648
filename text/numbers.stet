// The grammar of numbers, with their signs, currencies, ranges and powers. What counts as a digit
// differs from one rule to the next, so each name says which it takes.
import unicode
import ./characters {
  char_at, char_before, is_alphanumeric, is_currency, is_digit_or_fraction, is_hyphen, is_minus,
  is_numeral, is_prime, is_superscript, is_symbol, is_word_char,
}

// Whether a dash between these would make a range, as in "3–5", "5%–10%" and "$3–$5".
pub fn joins_range(before: Str, after: Str) -> Bool {
  (ends_with_any_script_digit(before) or before.ends_with("%")) and begins_with_amount(after)
}

// Whether a caret between these would make a power, as in "10^6" and "10^-6".
pub fn joins_power(before: Str, after: Str) -> Bool {
  first = char_at(after, 0) else return false
  unsigned = if is_minus(first) { after[first.utf8_size()..] } else { after }

  ends_with_any_script_digit(before) and begins_with_unsigned_number(unsigned)
}

// Whether a comma or an en dash at the end of `before` would join a number to the one in `after`.
pub fn joins_numbers(before: Str, after: Str) -> Bool {
  if before.strip_suffix("–") is some(first) { return joins_range(first, after) }

  before.ends_with(",")
    and has_ascii_digit_at(before, before.size - 2)
    and has_ascii_digit_at(after, 0)
}

// If a plain spelling has a range or a power, returns it without the wording at its ends, such as
// the "3-5" of "3-5-year".
pub fn range_or_power_in(word: Str) -> Str? {
  // The search for a fault folds case, and "3-us$5" is still a range there.
  if not has_range_or_power(word.upper_ascii()) { return none }
  (head, _) = unicode.split_suffix_where(word, is_wording)
  (lead, figure) = unicode.split_prefix_where(head, is_wording)

  // With no letters, the lead is the sign or the point of "-.5".
  if lead.char_list().any(unicode.is_letter) { figure } else { head }
}

fn has_range_or_power(word: Str) -> Bool {
  for at, byte in word.bytes {
    if byte == '-' and joins_range(word[..at], word[at + 1..]) { return true }
    if byte == '^' and joins_power(word[..at], word[at + 1..]) { return true }
  }

  false
}

fn is_wording(c: Char) -> Bool { not is_numeral(c) and not is_symbol(c) }

// Whether byte `at` of a plain spelling is inside a number. That takes in its digits, its commas
// and points, and its minus sign.
pub fn splits_number(word: Str, at: Int) -> Bool {
  (before, after) = (word[..at], word[at..])
  last = char_before(word, at) else return false
  if is_superscript(last) { return begins_with_superscript(after) }
  if is_digit_or_fraction(last) {
    return begins_with_digit_or_fraction(after.strip_prefix(",") else after.trim_prefix("."))
  }

  if last is ',' | '.' { return begins_with_digit_or_fraction(after) }

  // A currency may come between the sign and the digits, as in "-US$5", and in any case, since the
  // search for a fault folds it. The hyphen of "COVID-19" is no sign.
  (signed, _) =
    unicode.split_suffix_where(before, c => c is 'a'..='z' | 'A'..='Z' or is_currency(c))
  lead = signed.strip_suffix("-") else return false

  not is_alphanumeric(char_before(lead, lead.size) else ' ')
    and begins_with_amount(word[signed.size..].upper_ascii())
}

// Whether `c` is the sign of "-5" or the point of ".5", and not the end of "--" or "...".
pub fn is_leading_sign_or_point(text: Str, at: Int, c: Char) -> Bool {
  if c == '.' {
    return text.get(at - 1) != '.' and has_ascii_digit_at(text, at + 1)
  }

  end = at + c.utf8_size()

  ends_with_sign(text[..end]) and begins_with_amount(text[end..])
}

// Whether the last character would be a minus sign if an amount came next.
pub fn ends_with_sign(text: Str) -> Bool {
  var before = text
  dash = before.next_back() else return false
  if not is_minus(dash) { return false }
  previous = before.next_back() else ' '

  // An en dash is also used for ranges, as in "3–5" and "9 a.m.–5 p.m."
  ends_word = is_word_char(previous) or is_prime(previous) or previous is '.' | ')' | ']'

  previous != dash and (is_hyphen(dash) or not ends_word)
}

// An amount is a number, perhaps after its currency, as in ".5", "€5" and "US$5".
pub fn begins_with_amount(text: Str) -> Bool {
  (_, after_country) = unicode.split_prefix_where(text, c => c is 'A'..='Z')
  (currency, rest) = unicode.split_prefix_where(after_country, is_currency)

  begins_with_unsigned_number(if currency.is_empty() { text } else { rest })
}

// The number may be any numeral, or "∞", or have a leading point.
pub fn begins_with_unsigned_number(text: Str) -> Bool {
  first = char_at(text, 0) else return false
  is_numeral(first) or first == '∞' or (first == '.' and has_ascii_digit_at(text, 1))
}

pub fn begins_with_superscript(text: Str) -> Bool {
  char_at(text, 0) is some(first) and is_superscript(first)
}

fn begins_with_digit_or_fraction(text: Str) -> Bool {
  char_at(text, 0) is some(first) and is_digit_or_fraction(first)
}

// Whether a text ends with what an inch mark may follow. That's a digit or a fraction, even one
// that's built up of several characters, as "¹/₁₆" is.
pub fn ends_with_measurement(text: Str) -> Bool {
  last = char_before(text, text.size) else return false
  (above, below) = unicode.split_suffix_where(text, c => c is '₀'..='₉')

  is_digit_or_fraction(last)
    or (not below.is_empty() and char_before(above, above.size) is some('\u{2044}' | '/'))
}

fn ends_with_any_script_digit(text: Str) -> Bool {
  char_before(text, text.size) is some(last) and unicode.is_digit(last)
}

pub fn has_ascii_digit_at(text: Str, at: Int) -> Bool {
  text.get(at) is some(byte) and byte.is_digit()
}
