// Finds the words of a text. Sources and quotations are both read this way.
//
// A word is the smallest thing that can be kept or cut, so it takes in whatever would change its
// meaning if it were left behind: "can't", "non-violent", "-3.5%", "3–5" and "[T]he" are one word
// each. So is a word that's broken across lines.
import unicode
import ./breaks { line_break_end }
import ./characters {
  char_at, char_before, is_accent, is_apostrophe, is_hyphen, is_hyphen_or_en_dash,
  is_invisible_joiner, is_word_char, soft_hyphen,
}
import ./numbers {
  begins_with_amount, begins_with_superscript, begins_with_unsigned_number, has_ascii_digit_at,
  is_leading_sign_or_point, joins_power, joins_range,
}

// A part of a text, in UTF-8 bytes, from `start` up to but not including `end`.
pub data Span { start: Size, end: Size }

// Returns this part of `text`, which has to be the text that the span was made for.
pub fn Span.text_in(self, text: Str) -> Str {
  require @start <= @end <= text.size, text.is_boundary(@start), text.is_boundary(@end)

  text[@start..@end]
}

pub spec fn Span.holds(self, inner: Span) -> Bool { @start <= inner.start and inner.end <= @end }

// No word is empty, and each ends before any later one starts.
pub spec fn are_in_order(words: [Span]) -> Bool {
  every later, word in words {
    word.start < word.end and every earlier in 0..later { words[earlier].end <= word.start }
  }
}

pub fn find_words(text: Str) -> List<Span> {
  claim are_in_order(result)

  var words = List<Span>(), at = 0

  // Brackets before this offset are known to touch no word. Without it, a long row of them would be
  // scanned again from each one.
  var loose_until = 0
  while char_at(text, at) is some(c) {
    (end, has_bare_part) = scan_lines(text, at, takes_brackets: at >= loose_until)
    if has_bare_part {
      words.push(Span { start: at, end })
      at = end
    } else {
      loose_until = max(loose_until, end)
      at += c.utf8_size()
    }
  }

  words
}

// Returns where a word that began at `start` would end, and whether any of it is outside brackets.
fn scan_lines(text: Str, start: Int, takes_brackets: Bool) -> (Int, Bool) {
  claim if result.1 { start < result.0 }

  first_line = scan_word(text, start, takes_brackets)
  var end = first_line.0, has_bare_part = first_line.1
  if not has_bare_part and not has_word(text[start..end]) { return first_line }
  while continuation(text, end, takes_brackets) is some(next) {
    // The hyphen of "pre-⏎and post-war" is the author's, but that of "re-⏎or-⏎der" is a break.
    if next.is_conjunction
        and continuation(text, next.end, takes_brackets)?.is_conjunction != false {
      break
    }

    end = next.end
    has_bare_part = has_bare_part or next.has_bare_part
  }

  (end, has_bare_part)
}

// The "[]" of "[]-⏎a" is no word, so there aren't two to join.
fn has_word(text: Str) -> Bool {
  not unicode.trim_where(text, c => not is_word_char(c)).is_empty()
}

// What a word has on a further line. A conjunction is "and" or "or", after a visible hyphen.
data Continuation { end: Int, has_bare_part: Bool, is_conjunction: Bool }

fn continuation(text: Str, after: Int, takes_brackets: Bool) -> Continuation? {
  claim if result is some(next) { after < next.end }

  start = try resumption(text, after)
  (end, has_bare_part) = scan_word(text, start, takes_brackets)
  word = text[start..end]
  if not has_word(word) { return none }
  is_conjunction = (word.equals_no_case_ascii("and") or word.equals_no_case_ascii("or"))
    and char_at(text, after) != soft_hyphen

  Continuation { end, has_bare_part, is_conjunction }
}

// If a word that has reached `end` could go on after a dash and a line break, returns where.
fn resumption(text: Str, end: Int) -> Int? {
  claim if result is some(next) { end < next }

  c = try char_at(text, end)
  if c.is_space() { return none }
  dash_break = if is_hyphen_or_en_dash(c) {
    line_break_end(text, end + c.utf8_size())
  } else {
    none
  }

  next = dash_break else return resumption_after_sign(text, end, c)

  // A second hyphen would make a pause of the two, and not the sign of "-5".
  joins = if c == '–' { joins_range(text[..end], text[next..]) } else { char_at(text, next) != c }

  if joins { next } else { none }
}

// A word can also break after a sign that's inside it, as in "10^-⏎6".
fn resumption_after_sign(text: Str, end: Int, joiner: Char) -> Int? {
  claim if result is some(next) { end < next }

  at = end + joiner.utf8_size()
  sign = try char_at(text, at)
  if not is_hyphen(sign) or sign == soft_hyphen or sign == joiner { return none }

  next = try line_break_end(text, at + sign.utf8_size())
  joins = if joiner == '^' {
    joins_power(text[..end], text[next..]) and begins_with_unsigned_number(text[next..])
  } else {
    is_joiner(text, end, joiner) and begins_with_amount(text[next..])
  }

  if joins { next } else { none }
}

// Does the same as `scan_lines`, within one line.
fn scan_word(text: Str, start: Int, takes_brackets: Bool) -> (Int, Bool) {
  claim start <= result.0
  claim if result.1 { start < result.0 }

  var end = start, has_bare_part = false
  while char_at(text, end) is some(c) {
    if c == '.' and leads_footnote(text, end) { break }
    at = if end > start and is_joiner(text, end, c) { end + c.utf8_size() } else { end }
    next = char_at(text, at) else break
    if is_word_char(next) or is_leading_sign_or_point(text, at, next) {
      end = at + next.utf8_size()
      has_bare_part = true
    } else if takes_brackets and bracketed_letters_end(text, at) is some(after) {
      end = after
    } else {
      break
    }
  }

  (end, has_bare_part)
}

// Whether `c`, which is at `at`, stays in a word that goes on after it.
fn is_joiner(text: Str, at: Int, c: Char) -> Bool {
  if c is ',' | ':' | '/' {
    return has_ascii_digit_at(text, at - 1) and has_ascii_digit_at(text, at + 1)
  }

  if c == '–' { return joins_range(text[..at], text[at + c.utf8_size()..]) }
  if c == '^' { return joins_power(text[..at], text[at + 1..]) }

  // A single mark before a superscript is no apostrophe inside a word, as in ‘safe’¹.
  if c is '\'' | '’' {
    return not begins_with_superscript(text[at + c.utf8_size()..])
  }

  c == '.' or is_hyphen(c) or is_apostrophe(c) or is_invisible_joiner(c)
}

// Whether this is the period of "free.12", "free.¹" or "free.[a]", which is no part of a word.
fn leads_footnote(text: Str, at: Int) -> Bool {
  next = char_at(text, at + 1) else return false
  previous = char_before(text, at) else return false
  follows_word = unicode.is_letter(previous) or is_accent(previous) or previous == ']'

  next == '[' or unicode.category(next) is :other_number or (next.is_digit() and follows_word)
}

// If brackets that hold nothing but letters begin at `at`, returns where they end.
fn bracketed_letters_end(text: Str, at: Int) -> Int? {
  if text[at] != '[' { return none }
  var end = at + 1
  while char_at(text, end) is some(c) and (unicode.is_letter(c) or is_accent(c)) {
    end += c.utf8_size()
  }

  if text.get(end) == ']' { end + 1 } else { none }
}
