// Judges one quotation mark by its neighbors. It may open or close, or be an apostrophe or inches.

part of punctuation

// Whether a quotation mark opens. A straight one can only be judged by its neighbors.
fn faces_forward(text: Str, at: Int, char: Char) -> Bool {
  next = char_at(text, at + char.utf8_size()) else return false
  previous = char_before(text, at) else ' '
  if char is '”' | '’' or is_word_char(previous) { return false }
  follows_opening = previous.is_space() or previous is '(' | '[' | '“' | '‘'
  if char is '“' | '‘' | '„' { return follows_opening or not next.is_space() }
  if next.is_space() { return false }

  follows_opening or is_word_char(next) or next is '(' | '['
}

// Whether a quotation mark comes between the end of a speech and a footnote's marker, as in
// "safe."[3]. The numbers of said:"3 men" and 1990–’95 aren't markers.
fn precedes_marker(text: Str, at: Size, char: Char) -> Bool {
  start = at + char.utf8_size()
  if apparent_marker_end(text, start) is none { return false }
  previous = char_before_marks(text, at)
  if previous.is_space() or previous is '(' | '[' | '{' | '“' | '‘' | '„' | '«' | '‹' {
    return false
  }

  leads_number = previous is ':' | '/' | '—' or is_minus(previous)

  not (leads_number and unicode.is_digit(char_at(text, start) else ' '))
}

// Looks back past any straight quotation marks.
fn char_before_marks(text: Str, at: Int) -> Char {
  (before, _) = unicode.split_suffix_where(text[..at], c => c is '"' | '\'')
  char_before(before, before.size) else ' '
}

// Whether a straight mark that was taken to close should open instead, if nothing is open.
fn may_open_instead(text: Str, mark: Mark) -> Bool {
  if mark.char is not '"' | '\'' { return false }

  // One that faces forward was only taken to close because a marker seemed to follow it. That's
  // right after a stop, but not in said,"3 men.
  if faces_forward(text, mark.at, mark.char) {
    return char_before_marks(text, mark.at) is not '.' | '?' | '!'
  }

  faces_neither_way(text, mark)
}

// Whether a straight mark that doesn't face forward is between two spaces, or is set as in —"….
fn faces_neither_way(text: Str, mark: Mark) -> Bool {
  previous = char_before(text, mark.at) else ' '
  rest = text[mark.end()..]
  leads_in = previous is '—' | '–' | '-' | ':' | '*' | '_' | '"' | '\''
    and (char_at(rest, 0) is some('…' | '*' | '_') or rest.starts_with("..."))

  leads_in or (mark.char == '"' and previous.is_space())
}

const elisions: List<Text> = ["tis", "twas", "twere", "twill", "em", "til", "cause", "bout", "n"]

// Whether this is the apostrophe of 'tis or '90s, which would otherwise open a quotation.
fn begins_elision(text: Str, at: Int, char: Char) -> Bool {
  (word, _) = unicode.split_prefix_where(text[at + char.utf8_size()..], is_word_char)
  if char == '’' { return not word.is_empty() }

  char == '\'' and (elisions.has(word.lower_ascii()) or word.bytes is ['0'..='9', '0', 's'])
}

// Whether a closing mark could just as well be the end of dogs', goin' or 5".
fn may_be_suffix(text: Str, mark: Mark) -> Bool {
  before = text[..mark.at]
  match mark.role {
    :closes(:single_quote) => before.ends_with("s") or before.ends_with("in")
    :closes(:double_quote) => ends_with_measurement(before)
    else => false
  }
}

// A single quotation mark with no partner is an apostrophe, and a double one may stand for inches.
fn role_when_alone(text: Str, words: [Span], mark: Mark) -> Role {
  is_single = mark.role is :opens(:single_quote) | :closes(:single_quote)
  if not is_single and not may_be_suffix(text, mark) { return mark.role }
  gap = gap_span(text, words, mark.gap)

  if mark.at == gap.start { :suffix } else if mark.end() == gap.end { :prefix } else { :other }
}

// Inches may be typed as 2'', and would be feet without their second mark.
fn doubles_prime(text: Str, mark: Mark) -> Bool {
  number = text[..mark.at].strip_suffix("{mark.char}") else return false
  is_apostrophe(mark.char) and ends_with_measurement(number)
}
