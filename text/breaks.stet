// Reads the line breaks that a printer leaves inside words, as in "un-⏎safe".
import unicode
import ./characters {
  char_at, char_before, is_accent, is_capital, is_hyphen, is_hyphen_or_en_dash, soft_hyphen,
  spaces_and_tabs,
}

const line_endings = ascii_set("\r\n")

pub fn has_line_break(text: Str) -> Bool { text.bytes.find_in(line_endings) is not none }

// If a line ends at `at`, apart from spaces and tabs, returns where the next one's text begins.
pub fn line_break_end(text: Str, at: Int) -> Int? {
  rest = text[at..].trim_start_chars(spaces_and_tabs)
  next_line =
    rest.strip_prefix("\r\n") else rest.strip_prefix("\n") else try rest.strip_prefix("\r")

  text.size - next_line.trim_start_chars(spaces_and_tabs).size
}

// Returns a word on one line. A soft hyphen goes with its break, and any other dash stays, except
// that `write_doubtful` is given each hyphen that's between two letters, and so may be the
// printer's.
pub fn rejoined(word: Str, write_doubtful: fn(Char) -> Char?) -> Text {
  if not has_line_break(word) { return word }
  var joined = "", at = 0
  while char_at(word, at) is some(c) {
    end = at + c.utf8_size()
    next_line = if is_hyphen_or_en_dash(c) { line_break_end(word, end) } else { none }
    if next_line is none {
      joined.push_char(c)
    } else if c != soft_hyphen and next_line is some(next) {
      is_doubtful =
        is_hyphen(c) and ends_with_letter(word[..at]) and begins_with_letter(word[next..])
      if (if is_doubtful { write_doubtful(c) } else { c }) is some(dash) { joined.push_char(dash) }
    }

    at = next_line else end
  }

  joined
}

// Returns the "Sen" of "then-Sen", if a hyphenated word's last part begins with a capital. That
// part may be broken too, as in "ex-Ap-⏎prox".
pub fn capitalized_last_part(word: Str) -> Str? {
  var head = word
  loop {
    (before, _) = unicode.split_suffix_where(head, c => not is_hyphen(c) or c == soft_hyphen)
    hyphen = try char_before(before, before.size)
    next_line = line_break_end(word, before.size)
    part = word[(next_line else before.size)..]
    if is_capital(try char_at(part, 0)) { return part }
    if next_line is none { return none }
    head = before[..before.size - hyphen.utf8_size()]
  }
}

fn ends_with_letter(text: Str) -> Bool {
  (unaccented, _) = unicode.split_suffix_where(text, is_accent)
  char_before(unaccented, unaccented.size) is some(last) and unicode.is_letter(last)
}

fn begins_with_letter(text: Str) -> Bool {
  char_at(text, 0) is some(first) and unicode.is_letter(first)
}

expect rejoined("a-\nb\u{ad} \r\n\tc-\n1–\n2-d", _ => '?') == "a?bc-1–2-d"
expect capitalized_last_part("A-ex-\nAp-\nprox") == "Ap-\nprox"
