// Works out what each character between the words is doing, and which ones are pairs.

part pairs, quote_marks

import unicode
import ./abbreviations { Abbreviations }
import ./characters {
  char_at, char_before, is_apostrophe, is_minus, is_prime, is_word_char, spaces_and_tabs,
}
import ./markers { apparent_marker_end }
import ./numbers { ends_with_measurement }
import ./words { Span }

pub type Pair = double_quote | single_quote | square | round | curly | guillemet | single_guillemet

pub fn Pair.is_quote(self) -> Bool { self is :double_quote | :single_quote }

pub fn Pair.is_speech(self) -> Bool { @is_quote() or self is :guillemet | :single_guillemet }

pub type Role =
  | space
  | opens(Pair)
  | closes(Pair)
  | reopens  // The quotation mark that begins each further paragraph of a long speech.
  | stop     // A period, a question mark or an exclamation mark.
  | pause    // A semicolon or a colon.
  | prefix   // It belongs to the next word, like the apostrophe of 'tis.
  | suffix   // It belongs to the word before, like the dot of Dr.
  | ellipsis(EllipsisPart)
  | other

// An ellipsis is the character, or three or more dots. A dot that has three more after it is a stop
// or a suffix too, as the first of "left. . . ." and of "Inc. . . ." are.
pub type EllipsisPart = plain | also_stop | also_suffix

// A character outside any word. `gap` counts the words before it, so a pair encloses the words from
// its opener's gap up to its closer's.
pub data Mark { at: Size, char: Char, gap: Size, role: Role, partner_gap: Size? = none }

pub fn Mark.end(self) -> Size { @at + @char.utf8_size() }

pub fn Mark.asks_or_exclaims(self) -> Bool { @role is :stop and @char != '.' }

pub fn Mark.opens_pair(self) -> Bool { @role is :opens(_) and @partner_gap is not none }

pub fn Mark.closes_pair(self) -> Bool { @role is :closes(_) and @partner_gap is not none }

// Returns a Mark for every character of `text` that's outside `words`.
pub fn find_marks(text: Str, words: [Span], listed: [Text]) -> List<Mark> {
  require are_in_order_within(text, words)

  abbreviations = Abbreviations(listed)
  var marks = List<Mark>()
  for gap in 0..words.size + 1 {
    first = marks.size
    span = gap_span(text, words, gap)
    for (offset, char) in unicode.char_indices(span.text_in(text)) {
      at = span.start + offset
      marks.push(Mark { at, char, gap, role: likely_role(text, at, char) })
    }

    find_dotted_ellipses(edit marks[first..])
    if gap > 0
        and edit marks.get(first) is some(dot)
        and dot.char == '.'
        and dot.role is :stop | :ellipsis(:also_stop)
        and abbreviations.recognizes(words[gap - 1].text_in(text)) {
      dot.role = if dot.role is :stop { :suffix } else { :ellipsis(:also_suffix) }
    }
  }

  for pair in Pair.all { match_pairs(text, edit marks, pair) }
  var suffix_end = -1
  for edit mark in marks {
    if mark.partner_gap is not none { continue }
    is_doubled = mark.at == suffix_end and doubles_prime(text, mark)
    mark.role = if is_doubled { :suffix } else { role_when_alone(text, words, mark) }
    if mark.role is :suffix { suffix_end = mark.end() }
  }

  find_asides(edit marks)
  marks
}

fn are_in_order_within(text: Str, words: [Span]) -> Bool {
  var at = 0
  for word in words {
    if word.start < at or text.slice(word.start, word.end) is none { return false }
    at = word.end
  }

  true
}

// Returns the text between word `gap - 1` and word `gap`.
pub fn gap_span(text: Str, words: [Span], gap: Int) -> Span {
  Span { start: words.get(gap - 1)?.end else 0, end: words.get(gap)?.start else text.size }
}

fn likely_role(text: Str, at: Int, char: Char) -> Role {
  match char {
    '.' | '?' | '!' => role_of_stop(text, at, char)
    ';' | ':' => :pause
    '…' => :ellipsis(:plain)
    '[' => :opens(:square)
    ']' => :closes(:square)
    '(' => :opens(:round)
    ')' => :closes(:round)
    '{' => :opens(:curly)
    '}' => :closes(:curly)
    '«' => :opens(:guillemet)
    '»' => :closes(:guillemet)
    '‹' => :opens(:single_guillemet)
    '›' => :closes(:single_guillemet)
    '"' if precedes_marker(text, at, char) => :closes(:double_quote)
    '\'' | '’' if precedes_marker(text, at, char) => :closes(:single_quote)
    '"' | '“' | '”' | '„' => {
      if faces_forward(text, at, char) { :opens(:double_quote) } else { :closes(:double_quote) }
    }
    '\'' | '‘' | '’' => {
      if begins_elision(text, at, char) { return :prefix }
      if faces_forward(text, at, char) { :opens(:single_quote) } else { :closes(:single_quote) }
    }
    _ if is_prime(char) and is_word_char(char_before(text, at) else ' ') => :suffix
    else => if char.is_space() { :space } else { :other }
  }
}

// What comes next can show that this doesn't end a sentence, as in "et al.,", "Co.?", "Yahoo!'s"
// and "/?q=1".
fn role_of_stop(text: Str, at: Int, char: Char) -> Role {
  rest = text[at + 1..]
  next = char_at(rest, 0) else return :stop
  goes_on = next is ',' | ';' | ':' or (char == '.' and next is '?' | '!')
  if char != '?' and goes_on and unicode.is_letter(char_before(text, at) else ' ') {
    return :suffix
  }

  has_apostrophe = is_apostrophe(next) and not precedes_marker(text, at + 1, next)
  letter = char_at(rest, if has_apostrophe { next.utf8_size() } else { 0 }) else ' '

  if char != '.' and unicode.is_lower(letter) { :other } else { :stop }
}

fn find_dotted_ellipses(edit gap: [Mark]) {
  var start = 0
  for end in 0..gap.size + 1 {
    if gap.get(end) is some(mark) and (mark.char == '.' or mark.role is :space) { continue }
    var dots_left = gap[start..end].count(mark => mark.char == '.')
    if dots_left >= 3 {
      for edit mark in gap[start..end] {
        if mark.char != '.' { continue }
        mark.role = :ellipsis(if dots_left > 3 { :also_stop } else { :plain })
        dots_left -= 1
      }
    }

    start = end + 1
  }
}

// In a pair with no words, such as "[?]" or "(!)", a ? or a ! is a remark, and ends nothing.
fn find_asides(edit marks: [Mark]) {
  var depth = 0
  for edit mark in marks {
    if mark.partner_gap == mark.gap {
      depth += if mark.opens_pair() { 1 } else { -1 }
    }

    if depth > 0 and mark.char is '?' | '!' { mark.role = :other }
  }
}
