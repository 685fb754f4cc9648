// Finds the words of a text. Sources and quotations are both read this way.
//
// A word is the smallest thing that can be kept or cut, so it takes in whatever would change its
// meaning if it were left behind: "can't", "non-violent", "-3.5%", "3–5" and "[T]he" are one word
// each. So is a word that's broken across lines.
import unicode
import ./breaks { is_dash, line_break_end }
import ./characters {
  char_at, char_before, is_accent, is_alphanumeric, is_apostrophe, is_currency,
  is_digit_or_fraction, is_hyphen, is_invisible_joiner, is_minus, is_numeral, is_prime,
  is_superscript, is_symbol, is_word_char, soft_hyphen,
}

// A part of a text, in UTF-8 bytes, from `start` up to but not including `end`.
pub data Span { start: Size, end: Size }

// Returns this part of `text`, which has to be the text that the span was made for.
pub fn Span.text_in(self, text: Str) -> Str {
  require @start <= @end <= text.size, text.is_boundary(@start), text.is_boundary(@end)

  text[@start..@end]
}

pub spec fn Span.holds(self, inner: Span) -> Bool { @start <= inner.start and inner.end <= @end }

// No word is empty, and each ends before any later one starts.
pub spec fn are_in_order(words: [Span]) -> Bool {
  every later, word in words {
    word.start < word.end and every earlier in 0..later { words[earlier].end <= word.start }
  }
}

pub fn find_words(text: Str) -> List<Span> {
  claim are_in_order(result)

  var words = List<Span>(), at = 0

  // Brackets before this offset are known to touch no word. Without it, a long row of them would be
  // scanned again from each one.
  var loose_until = 0
  while char_at(text, at) is some(c) {
    (end, has_bare_part) = scan_lines(text, at, takes_brackets: at >= loose_until)
    if has_bare_part {
      words.push(Span { start: at, end })
      at = end
    } else {
      loose_until = max(loose_until, end)
      at += c.utf8_size()
    }
  }

  words
}

// Returns where a word that began at `start` would end, and whether any of it is outside brackets.
fn scan_lines(text: Str, start: Int, takes_brackets: Bool) -> (Int, Bool) {
  claim if result.1 { start < result.0 }

  first_line = scan_word(text, start, takes_brackets)
  var end = first_line.0, has_bare_part = first_line.1
  if not has_bare_part and not has_word(text[start..end]) { return first_line }
  while continuation(text, end, takes_brackets) is some(next) {
    // The hyphen of "pre-⏎and post-war" is the author's, but that of "re-⏎or-⏎der" is a break.
    if next.is_conjunction
        and continuation(text, next.end, takes_brackets)?.is_conjunction != false {
      break
    }

    end = next.end
    has_bare_part = has_bare_part or next.has_bare_part
  }

  (end, has_bare_part)
}

// The "[]" of "[]-⏎a" is no word, so there aren't two to join.
fn has_word(text: Str) -> Bool {
  not unicode.trim_where(text, c => not is_word_char(c)).is_empty()
}

// What a word has on a further line. A conjunction is "and" or "or", after a visible hyphen.
data Continuation { end: Int, has_bare_part: Bool, is_conjunction: Bool }

fn continuation(text: Str, after: Int, takes_brackets: Bool) -> Continuation? {
  claim if result is some(next) { after < next.end }

  start = try resumption(text, after)
  (end, has_bare_part) = scan_word(text, start, takes_brackets)
  word = text[start..end]
  if not has_word(word) { return none }
  is_conjunction = (word.equals_no_case_ascii("and") or word.equals_no_case_ascii("or"))
    and char_at(text, after) != soft_hyphen

  Continuation { end, has_bare_part, is_conjunction }
}

// If a word that has reached `end` could go on after a dash and a line break, returns where.
fn resumption(text: Str, end: Int) -> Int? {
  claim if result is some(next) { end < next }

  c = try char_at(text, end)
  if c.is_space() { return none }
  dash_break = if is_dash(c) { line_break_end(text, end + c.utf8_size()) } else { none }
  next = dash_break else return resumption_after_sign(text, end, c)

  // A second hyphen would make a pause of the two, and not the sign of "-5".
  joins = if c == '–' { joins_range(text[..end], text[next..]) } else { char_at(text, next) != c }

  if joins { next } else { none }
}

// A word can also break after a sign that's inside it, as in "10^-⏎6".
fn resumption_after_sign(text: Str, end: Int, joiner: Char) -> Int? {
  claim if result is some(next) { end < next }

  at = end + joiner.utf8_size()
  sign = try char_at(text, at)
  if not is_hyphen(sign) or sign == soft_hyphen or sign == joiner { return none }

  next = try line_break_end(text, at + sign.utf8_size())
  joins = if joiner == '^' {
    joins_power(text[..end], text[next..]) and begins_with_number(text[next..])
  } else {
    is_joiner(text, end, joiner) and begins_with_amount(text[next..])
  }

  if joins { next } else { none }
}

// Does the same as `scan_lines`, within one line.
fn scan_word(text: Str, start: Int, takes_brackets: Bool) -> (Int, Bool) {
  claim start <= result.0
  claim if result.1 { start < result.0 }

  var end = start, has_bare_part = false
  while char_at(text, end) is some(c) {
    if c == '.' and leads_footnote(text, end) { break }
    at = if end > start and is_joiner(text, end, c) { end + c.utf8_size() } else { end }
    next = char_at(text, at) else break
    if is_word_char(next) or begins_number(text, at, next) {
      end = at + next.utf8_size()
      has_bare_part = true
    } else if takes_brackets and bracketed_letters_end(text, at) is some(after) {
      end = after
    } else {
      break
    }
  }

  (end, has_bare_part)
}

// Whether `c`, which is at `at`, stays in a word that goes on after it.
fn is_joiner(text: Str, at: Int, c: Char) -> Bool {
  if c is ',' | ':' | '/' {
    return has_digit_at(text, at - 1) and has_digit_at(text, at + 1)
  }

  if c == '–' { return joins_range(text[..at], text[at + c.utf8_size()..]) }
  if c == '^' { return joins_power(text[..at], text[at + 1..]) }
  if c is '\'' | '’' {
    return not begins_with_superscript(text[at + c.utf8_size()..])
  }

  c == '.' or is_hyphen(c) or is_apostrophe(c) or is_invisible_joiner(c)
}

// A single mark before such a word is no apostrophe inside one, as in ‘safe’¹.
pub fn begins_with_superscript(text: Str) -> Bool {
  char_at(text, 0) is some(first) and is_superscript(first)
}

// Whether a dash between these would make a range, as in "3–5", "5%–10%" and "$3–$5".
fn joins_range(before: Str, after: Str) -> Bool {
  (ends_with_digit(before) or before.ends_with("%")) and begins_with_amount(after)
}

// Whether a comma or an en dash at the end of `before` would join a number to the one in `after`.
pub fn joins_numbers(before: Str, after: Str) -> Bool {
  if before.strip_suffix("–") is some(first) { return joins_range(first, after) }

  before.ends_with(",") and has_digit_at(before, before.size - 2) and has_digit_at(after, 0)
}

// Whether a caret between these would make a power, as in "10^6" and "10^-6".
fn joins_power(before: Str, after: Str) -> Bool {
  first = char_at(after, 0) else return false
  unsigned = if is_minus(first) { after[first.utf8_size()..] } else { after }

  ends_with_digit(before) and begins_with_number(unsigned)
}

// If a plain spelling has a range or a power, returns it without the wording at its ends, such as
// the "3-5" of "3-5-year".
pub fn range_or_power_in(word: Str) -> Str? {
  // The search for a fault folds case, and "3-us$5" is still a range there.
  if not has_range_or_power(word.upper_ascii()) { return none }
  (head, _) = unicode.split_suffix_where(word, is_wording)
  (lead, figure) = unicode.split_prefix_where(head, is_wording)

  // With no letters, the lead is the sign or the point of "-.5".
  if lead.char_list().any(unicode.is_letter) { figure } else { head }
}

fn has_range_or_power(word: Str) -> Bool {
  for at, byte in word.bytes {
    if byte == '-' and joins_range(word[..at], word[at + 1..]) { return true }
    if byte == '^' and joins_power(word[..at], word[at + 1..]) { return true }
  }

  false
}

// Whether byte `at` of a plain spelling is inside a number. That takes in its digits, its commas
// and points, and its minus sign.
pub fn splits_number(word: Str, at: Int) -> Bool {
  (before, after) = (word[..at], word[at..])
  last = char_before(word, at) else return false
  if is_superscript(last) { return begins_with_superscript(after) }
  if is_digit_or_fraction(last) {
    return begins_with_digit(after.strip_prefix(",") else after.trim_prefix("."))
  }

  if last is ',' | '.' { return begins_with_digit(after) }

  // A currency may come between the sign and the digits, as in "-US$5", and in any case, since the
  // search for a fault folds it. The hyphen of "COVID-19" is no sign.
  (signed, _) =
    unicode.split_suffix_where(before, c => c is 'a'..='z' | 'A'..='Z' or is_currency(c))
  lead = signed.strip_suffix("-") else return false

  not is_alphanumeric(char_before(lead, lead.size) else ' ')
    and begins_with_amount(word[signed.size..].upper_ascii())
}

fn begins_with_digit(text: Str) -> Bool {
  char_at(text, 0) is some(first) and is_digit_or_fraction(first)
}

fn is_wording(c: Char) -> Bool { not is_numeral(c) and not is_symbol(c) }

fn ends_with_digit(text: Str) -> Bool {
  char_before(text, text.size) is some(last) and unicode.is_digit(last)
}

// Whether a text ends with a digit or a fraction, such as "½" or "¹/₁₆".
pub fn ends_with_number(text: Str) -> Bool {
  last = char_before(text, text.size) else return false
  (above, below) = unicode.split_suffix_where(text, c => c is '₀'..='₉')

  is_digit_or_fraction(last)
    or (not below.is_empty() and char_before(above, above.size) is some('\u{2044}' | '/'))
}

// Whether this is the period of "free.12", "free.¹" or "free.[a]", which is no part of a word.
fn leads_footnote(text: Str, at: Int) -> Bool {
  next = char_at(text, at + 1) else return false
  previous = char_before(text, at) else return false
  follows_word = unicode.is_letter(previous) or is_accent(previous) or previous == ']'

  next == '[' or unicode.category(next) is :other_number or (next.is_digit() and follows_word)
}

// Whether `c` is the sign of "-5" or the point of ".5", and not the end of "--" or "...".
fn begins_number(text: Str, at: Int, c: Char) -> Bool {
  if c == '.' {
    return text.get(at - 1) != '.' and has_digit_at(text, at + 1)
  }

  end = at + c.utf8_size()

  ends_with_sign(text[..end]) and begins_with_amount(text[end..])
}

// Whether the last character would be a minus sign if an amount came next.
pub fn ends_with_sign(text: Str) -> Bool {
  var before = text
  dash = before.next_back() else return false
  if not is_minus(dash) { return false }
  previous = before.next_back() else ' '

  // An en dash is also used for ranges, as in "3–5" and "9 a.m.–5 p.m."
  ends_word = is_word_char(previous) or is_prime(previous) or previous is '.' | ')' | ']'

  previous != dash and (is_hyphen(dash) or not ends_word)
}

// An amount is a number, perhaps after its currency, as in ".5", "€5" and "US$5".
pub fn begins_with_amount(text: Str) -> Bool {
  (_, after_country) = unicode.split_prefix_where(text, c => c is 'A'..='Z')
  (currency, rest) = unicode.split_prefix_where(after_country, is_currency)

  begins_with_number(if currency.is_empty() { text } else { rest })
}

fn begins_with_number(text: Str) -> Bool {
  first = char_at(text, 0) else return false
  is_numeral(first) or first == '∞' or (first == '.' and has_digit_at(text, 1))
}

// If brackets that hold nothing but letters begin at `at`, returns where they end.
fn bracketed_letters_end(text: Str, at: Int) -> Int? {
  if text[at] != '[' { return none }
  var end = at + 1
  while char_at(text, end) is some(c) and (unicode.is_letter(c) or is_accent(c)) {
    end += c.utf8_size()
  }

  if text.get(end) == ']' { end + 1 } else { none }
}

fn has_digit_at(text: Str, at: Int) -> Bool { text.get(at) is some(byte) and byte.is_digit() }
