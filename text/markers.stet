// Finds the markers of footnotes, as in "safe.[3]", "court¹" and "safe.12".
import unicode
import ./abbreviations { Abbreviations }
import ./breaks { line_break_end }
import ./characters {
  char_at, char_before, is_accent, is_alphanumeric, is_minus, is_numeral, is_space_within_line,
  is_superscript, is_word_char,
}
import ./spelling { plain_spelling }
import ./words { Span, find_words }

// It's plural if it has several numbers, as "[3, 5–7]" does.
pub data Marker { span: Span, is_plural: Bool }

type Finder { text: Str, words: List<Span>, abbreviations: Abbreviations }

pub fn find_markers(text: Str, abbreviations: [Text]) -> List<Marker> {
  finder = Finder { text, words: find_words(text), abbreviations: Abbreviations(abbreviations) }
  var markers = List<Marker>(), at: Size = 0
  while char_at(text, at) is some(c) {
    found = if c == '[' {
      finder.bracketed(at, follows_marker: markers.last()?.span.end == at)
    } else if is_superscript(c) {
      finder.raised(at)
    } else if unicode.is_digit(c) {
      finder.plain(at)
    } else {
      none
    }

    at = found?.span.end else (at + c.utf8_size())
    if found is some(marker) { markers.push(marker) }
  }

  markers
}

// If what begins at `start` looks like a marker, whatever is before it, returns where it ends. That
// takes in some that no style drops, such as "[a]" and "ᵃ".
pub fn apparent_marker_end(text: Str, start: Size) -> Size? {
  c = try char_at(text, start)
  after = start + c.utf8_size()
  ends: List<Size> = if c == '[' {
    (label, rest) = unicode.split_prefix_where(text[after..], next => {
      is_alphanumeric(next) or is_separator(next) or next.is_space()
    })

    if label.is_empty() or not rest.starts_with("]") { return none }
    [after + label.size + 1]
  } else if unicode.category(c) is :modifier_letter {
    [after]
  } else if is_superscript(c) {
    number_ends(text, start, is_superscript)
  } else {
    number_ends(text, start, unicode.is_digit)
  }

  ends.last_where(end => not has_alphanumeric_at(text, end))
}

fn Finder.bracketed(self, start: Size, follows_marker: Bool) -> Marker? {
  before = @text[..start]
  follows_word = @word_before(start)?.end == start
  if not (follows_marker or follows_word or before.ends_with(")") or ends_with_closing(before)) {
    return none
  }

  ends = number_ends(@text, start + 1, unicode.is_digit)
  last = try ends.last()
  if @text.get(last) != ']' or has_alphanumeric_at(@text, last + 1) { return none }

  Marker { span: Span { start, end: last + 1 }, is_plural: ends.size > 1 }
}

fn Finder.raised(self, start: Size) -> Marker? {
  if not ends_with_closing(@text[..start]) and @three_letters_before(start) is none { return none }
  ends = number_ends(@text, start, is_superscript)
  last = try ends.find_last_where(end => not has_alphanumeric_at(@text, end))

  Marker { span: Span { start, end: ends[last] }, is_plural: last > 0 }
}

fn Finder.plain(self, start: Size) -> Marker? {
  (unquoted, _) = unicode.split_suffix_where(@text[..start], may_close_quotation)
  if unquoted.bytes.last() is not some('.' | ',') { return none }
  word_end = unquoted.size - 1
  if not (try @three_letters_before(word_end)).all(unicode.is_lower) { return none }
  word = (try @word_before(word_end)).text_in(@text)
  if unquoted.ends_with(".") and @abbreviations.lists(word) { return none }

  ends = number_ends(@text, start, unicode.is_digit)
  end = try ends.last()
  if char_at(@text, end) is some(next) and not next.is_space() { return none }

  Marker { span: Span { start, end }, is_plural: ends.size > 1 }
}

// Returns the last word that begins before `at`.
fn Finder.word_before(self, at: Int) -> Span? {
  @words.get(@words.partition_point(word => word.start < at) - 1)
}

// A letter with its accents counts as one, and a ligature as several.
fn Finder.three_letters_before(self, at: Int) -> List<Char>? {
  word = try @word_before(at)
  if word.end < at { return none }
  (_, wording) = unicode.split_suffix_where(@text[word.start..at], c => not is_numeral(c))
  chars = plain_spelling(wording).char_list().filter(c => not is_accent(c))
  last = chars.last_items(3)

  if last.size == 3 and last.all(unicode.is_letter) { last.list() } else { none }
}

fn has_alphanumeric_at(text: Str, at: Int) -> Bool {
  char_at(text, at) is some(c) and is_alphanumeric(c)
}

// Reads numbers of one to three digits that are joined by commas or dashes, and returns their ends.
fn number_ends(text: Str, start: Size, is_digit: fn(Char) -> Bool) -> List<Size> {
  var ends = List<Size>(), at = start
  loop {
    (digits, _) = unicode.split_prefix_where(text[at..], is_digit)
    if not (1 <= digits.char_count() <= 3) { return ends }
    ends.push(at + digits.size)
    at = separator_end(text, at + digits.size) else return ends
  }
}

fn separator_end(text: Str, at: Size) -> Size? {
  c = try char_at(text, at)
  if not is_separator(c) { return none }
  end = at + c.utf8_size()
  (spaces, _) =
    unicode.split_prefix_where(text[end..], next => c == ',' and is_space_within_line(next))

  line_break_end(text, end) else (end + spaces.size)
}

fn is_separator(c: Char) -> Bool { c is ',' | '—' | '⁻' or is_minus(c) }

// Whether a text ends with closing punctuation. Straight quotation marks go by what's before them.
fn ends_with_closing(text: Str) -> Bool {
  (rest, straight) = unicode.split_suffix_where(text, c => c is '"' | '\'')
  last = char_before(rest, rest.size) else return false

  last is '.' | ',' | ';' | ':' | '?' | '!'
    or may_close_quotation(last)
    or (not straight.is_empty() and (is_word_char(last) or last is ')' | ']' | '…'))
}

fn may_close_quotation(c: Char) -> Bool { c is '”' | '’' | '»' | '›' | '"' | '\'' }
