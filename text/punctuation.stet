// Works out what each character between the words is doing, and which ones are pairs.
import unicode
import ./abbreviations { Abbreviations }
import ./characters {
  char_at, char_before, is_apostrophe, is_minus, is_prime, is_word_char, spaces_and_tabs,
}
import ./markers { apparent_marker_end }
import ./numbers { ends_with_measurement }
import ./words { Span }

pub type Pair = double_quote | single_quote | square | round | curly | guillemet | single_guillemet

pub fn Pair.is_quote(self) -> Bool { self is :double_quote | :single_quote }

pub fn Pair.is_speech(self) -> Bool { @is_quote() or self is :guillemet | :single_guillemet }

pub type Role =
  | space
  | opens(Pair)
  | closes(Pair)
  | reopens  // The quotation mark that begins each further paragraph of a long speech.
  | stop     // A period, a question mark or an exclamation mark.
  | pause    // A semicolon or a colon.
  | prefix   // It belongs to the next word, like the apostrophe of 'tis.
  | suffix   // It belongs to the word before, like the dot of Dr.
  | ellipsis(EllipsisPart)
  | other

// An ellipsis is the character, or three or more dots. A dot that has three more after it is a stop
// or a suffix too, as the first of "left. . . ." and of "Inc. . . ." are.
pub type EllipsisPart = plain | also_stop | also_suffix

// A character outside any word. `gap` counts the words before it, so a pair encloses the words from
// its opener's gap up to its closer's.
pub data Mark { at: Size, char: Char, gap: Size, role: Role, partner_gap: Size? = none }

pub fn Mark.end(self) -> Size { @at + @char.utf8_size() }

pub fn Mark.asks_or_exclaims(self) -> Bool { @role is :stop and @char != '.' }

pub fn Mark.opens_pair(self) -> Bool { @role is :opens(_) and @partner_gap is not none }

pub fn Mark.closes_pair(self) -> Bool { @role is :closes(_) and @partner_gap is not none }

// Returns a Mark for every character of `text` that's outside `words`.
pub fn find_marks(text: Str, words: [Span], listed: [Text]) -> List<Mark> {
  require are_in_order_within(text, words)

  abbreviations = Abbreviations(listed)
  var marks = List<Mark>()
  for gap in 0..words.size + 1 {
    first = marks.size
    span = gap_span(text, words, gap)
    for (offset, char) in unicode.char_indices(span.text_in(text)) {
      at = span.start + offset
      marks.push(Mark { at, char, gap, role: likely_role(text, at, char) })
    }

    find_dotted_ellipses(edit marks[first..])
    if gap > 0
        and edit marks.get(first) is some(dot)
        and dot.char == '.'
        and dot.role is :stop | :ellipsis(:also_stop)
        and abbreviations.recognizes(words[gap - 1].text_in(text)) {
      dot.role = if dot.role is :stop { :suffix } else { :ellipsis(:also_suffix) }
    }
  }

  for pair in Pair.all { match_pairs(text, edit marks, pair) }
  var suffix_end = -1
  for edit mark in marks {
    if mark.partner_gap is not none { continue }
    is_doubled = mark.at == suffix_end and doubles_prime(text, mark)
    mark.role = if is_doubled { :suffix } else { role_when_alone(text, words, mark) }
    if mark.role is :suffix { suffix_end = mark.end() }
  }

  find_asides(edit marks)
  marks
}

fn are_in_order_within(text: Str, words: [Span]) -> Bool {
  var at = 0
  for word in words {
    if word.start < at or text.slice(word.start, word.end) is none { return false }
    at = word.end
  }

  true
}

// Returns the text between word `gap - 1` and word `gap`.
pub fn gap_span(text: Str, words: [Span], gap: Int) -> Span {
  Span { start: words.get(gap - 1)?.end else 0, end: words.get(gap)?.start else text.size }
}

fn likely_role(text: Str, at: Int, char: Char) -> Role {
  match char {
    '.' | '?' | '!' => role_of_stop(text, at, char)
    ';' | ':' => :pause
    '…' => :ellipsis(:plain)
    '[' => :opens(:square)
    ']' => :closes(:square)
    '(' => :opens(:round)
    ')' => :closes(:round)
    '{' => :opens(:curly)
    '}' => :closes(:curly)
    '«' => :opens(:guillemet)
    '»' => :closes(:guillemet)
    '‹' => :opens(:single_guillemet)
    '›' => :closes(:single_guillemet)
    '"' if precedes_marker(text, at, char) => :closes(:double_quote)
    '\'' | '’' if precedes_marker(text, at, char) => :closes(:single_quote)
    '"' | '“' | '”' | '„' => {
      if faces_forward(text, at, char) { :opens(:double_quote) } else { :closes(:double_quote) }
    }
    '\'' | '‘' | '’' => {
      if begins_elision(text, at, char) { return :prefix }
      if faces_forward(text, at, char) { :opens(:single_quote) } else { :closes(:single_quote) }
    }
    _ if is_prime(char) and is_word_char(char_before(text, at) else ' ') => :suffix
    else => if char.is_space() { :space } else { :other }
  }
}

// What comes next can show that this doesn't end a sentence, as in "et al.,", "Co.?", "Yahoo!'s"
// and "/?q=1".
fn role_of_stop(text: Str, at: Int, char: Char) -> Role {
  rest = text[at + 1..]
  next = char_at(rest, 0) else return :stop
  goes_on = next is ',' | ';' | ':' or (char == '.' and next is '?' | '!')
  if char != '?' and goes_on and unicode.is_letter(char_before(text, at) else ' ') {
    return :suffix
  }

  has_apostrophe = is_apostrophe(next) and not precedes_marker(text, at + 1, next)
  letter = char_at(rest, if has_apostrophe { next.utf8_size() } else { 0 }) else ' '

  if char != '.' and unicode.is_lower(letter) { :other } else { :stop }
}

// Whether a quotation mark opens. A straight one can only be judged by its neighbors.
fn faces_forward(text: Str, at: Int, char: Char) -> Bool {
  next = char_at(text, at + char.utf8_size()) else return false
  previous = char_before(text, at) else ' '
  if char is '”' | '’' or is_word_char(previous) { return false }
  follows_opening = previous.is_space() or previous is '(' | '[' | '“' | '‘'
  if char is '“' | '‘' | '„' { return follows_opening or not next.is_space() }
  if next.is_space() { return false }

  follows_opening or is_word_char(next) or next is '(' | '['
}

// Whether a quotation mark comes between the end of a speech and a footnote's marker, as in
// "safe."[3]. The numbers of said:"3 men" and 1990–’95 aren't markers.
fn precedes_marker(text: Str, at: Size, char: Char) -> Bool {
  start = at + char.utf8_size()
  if apparent_marker_end(text, start) is none { return false }
  previous = char_before_marks(text, at)
  if previous.is_space() or previous is '(' | '[' | '{' | '“' | '‘' | '„' | '«' | '‹' {
    return false
  }

  leads_number = previous is ':' | '/' | '—' or is_minus(previous)

  not (leads_number and unicode.is_digit(char_at(text, start) else ' '))
}

// Looks back past any straight quotation marks.
fn char_before_marks(text: Str, at: Int) -> Char {
  (before, _) = unicode.split_suffix_where(text[..at], c => c is '"' | '\'')
  char_before(before, before.size) else ' '
}

const elisions: List<Text> = ["tis", "twas", "twere", "twill", "em", "til", "cause", "bout", "n"]

// Whether this is the apostrophe of 'tis or '90s, which would otherwise open a quotation.
fn begins_elision(text: Str, at: Int, char: Char) -> Bool {
  (word, _) = unicode.split_prefix_where(text[at + char.utf8_size()..], is_word_char)
  if char == '’' { return not word.is_empty() }

  char == '\'' and (elisions.has(word.lower_ascii()) or word.bytes is ['0'..='9', '0', 's'])
}

fn find_dotted_ellipses(edit gap: [Mark]) {
  var start = 0
  for end in 0..gap.size + 1 {
    if gap.get(end) is some(mark) and (mark.char == '.' or mark.role is :space) { continue }
    var dots_left = gap[start..end].count(mark => mark.char == '.')
    if dots_left >= 3 {
      for edit mark in gap[start..end] {
        if mark.char != '.' { continue }
        mark.role = :ellipsis(if dots_left > 3 { :also_stop } else { :plain })
        dots_left -= 1
      }
    }

    start = end + 1
  }
}

// In a pair with no words, such as "[?]" or "(!)", a ? or a ! is a remark, and ends nothing.
fn find_asides(edit marks: [Mark]) {
  var depth = 0
  for edit mark in marks {
    if mark.partner_gap == mark.gap {
      depth += if mark.opens_pair() { 1 } else { -1 }
    }

    if depth > 0 and mark.char is '?' | '!' { mark.role = :other }
  }
}

// Each kind is matched on its own, so that a stray quotation mark can't upset the brackets.
fn match_pairs(text: Str, edit marks: [Mark], pair: Pair) {
  var open = List<Int>()

  // The last pair, while its closer may yet turn out to be the apostrophe in ‘the dogs’ bowl’.
  var doubtful: (Int, Int)? = none

  // For a curly opener, the straight mark of 2" that closes it only if nothing else does.
  var last_resorts = Map<Int, Int>()
  for index in 0..marks.size {
    if marks[index].role == :closes(pair) and open.is_empty() and is_floating(text, marks[index]) {
      marks[index].role = :opens(pair)
    }

    if marks[index].role == :opens(pair) {
      doubtful = none
      if pair.is_quote() and not open.is_empty() and begins_line(text, marks[index].at) {
        marks[index].role = :reopens
      } else {
        open.push(index)
      }
    } else if marks[index].role == :closes(pair) {
      is_doubtful = may_be_suffix(text, marks[index])
      if is_doubtful
          and marks[index].char == '"'
          and open.last() is some(last)
          and marks[last].char == '“' {
        _ = last_resorts.get_or_insert(last, index)
        continue
      }

      if open.is_empty() and not is_doubtful and doubtful is some((opener, closer)) {
        marks[closer].partner_gap = none
        open.push(opener)
      }

      opener = open.pop() else continue
      pair_up(edit marks, opener, index)
      doubtful = if is_doubtful { (opener, index) } else { none }
    }
  }

  for opener in open {
    if last_resorts.get(opener) is some(closer) { pair_up(edit marks, opener, closer) }
  }
}

fn pair_up(edit marks: [Mark], opener: Int, closer: Int) {
  marks[opener].partner_gap = marks[closer].gap
  marks[closer].partner_gap = marks[opener].gap
}

// A straight mark between two spaces, or as in —"…, faces neither way. So it opens if there's
// nothing to close. So does the one in said,"3 men, which only seemed to have a marker after it.
fn is_floating(text: Str, mark: Mark) -> Bool {
  if mark.char is '"' | '\'' and faces_forward(text, mark.at, mark.char) {
    return char_before_marks(text, mark.at) is not '.' | '?' | '!'
  }

  previous = char_before(text, mark.at) else ' '
  rest = text[mark.end()..]
  leads_in = previous is '—' | '–' | '-' | ':' | '*' | '_' | '"' | '\''
    and (char_at(rest, 0) is some('…' | '*' | '_') or rest.starts_with("..."))

  (mark.char == '"' and previous.is_space()) or (mark.char is '"' | '\'' and leads_in)
}

fn begins_line(text: Str, at: Int) -> Bool {
  text[..at].trim_end_chars(spaces_and_tabs).ends_with("\n")
}

// Whether a closing mark could just as well be the end of dogs', goin' or 5".
fn may_be_suffix(text: Str, mark: Mark) -> Bool {
  before = text[..mark.at]
  match mark.role {
    :closes(:single_quote) => before.ends_with("s") or before.ends_with("in")
    :closes(:double_quote) => ends_with_measurement(before)
    else => false
  }
}

// A single quotation mark with no partner is an apostrophe, and a double one may stand for inches.
fn role_when_alone(text: Str, words: [Span], mark: Mark) -> Role {
  is_single = mark.role is :opens(:single_quote) | :closes(:single_quote)
  if not is_single and not may_be_suffix(text, mark) { return mark.role }
  gap = gap_span(text, words, mark.gap)

  if mark.at == gap.start { :suffix } else if mark.end() == gap.end { :prefix } else { :other }
}

// Inches may be typed as 2'', and would be feet without their second mark.
fn doubles_prime(text: Str, mark: Mark) -> Bool {
  number = text[..mark.at].strip_suffix("{mark.char}") else return false
  is_apostrophe(mark.char) and ends_with_measurement(number)
}
