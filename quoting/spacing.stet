// Two words mustn't run together. The source kept its words apart, but a mark that goes, a bracket
// that's new or a quotation mark that changes shape can undo that. Each function here says where a
// space has to be added instead, and none of them writes anything.

part of writer

// What a gap of the source already has to keep its two words apart. The spaces are given by their
// offsets. With a space, a dash or a comma, it's divided.
data Dividers { first_space: Size?, last_space: Size?, is_divided: Bool }

fn Dividers.new(gap: [Mark]) -> Dividers {
  Dividers {
    first_space: gap.first_where(mark => mark.role is :space)?.at,
    last_space: gap.last_where(mark => mark.role is :space)?.at,
    is_divided: gap.any(mark => mark.role is :space or mark.char is '—' | '–' | ','),
  }
}

fn Writer.needs_space_before(self, mark: Mark, dividers: Dividers) -> Bool {
  // A substitution that takes the parentheses of "f(x)" mustn't become part of the "f".
  if not dividers.is_divided and @is_absorbed(mark) { return true }

  // Trimming "walk[ed and ran]" to "walk[ed]" would turn the source's aside into part of a word.
  follows_space = dividers.first_space is some(at) and at < mark.at

  mark.opens_pair() and not follows_space and @is_trimmed_bracket(mark)
}

// So would trimming "[not un]able" to "[un]able".
fn Writer.needs_space_after(self, mark: Mark, dividers: Dividers) -> Bool {
  precedes_space = dividers.last_space is some(at) and mark.at < at
  mark.closes_pair() and not precedes_space and @is_trimmed_bracket(mark)
}

// Whether word `index` needs a space, now that the marks of its gap have been written.
fn Writer.needs_space_before_word(self, index: Int, gap: [Mark]) -> Bool {
  is_changed = gap.any(mark => @is_absorbed(mark) or @is_trimmed_bracket(mark))
  (is_changed and @might_read_as_another(index)) or @would_join_bracket(index)
}

// Whether word `index` might read as another if it directly followed the text so far, as "5" would
// after a dot or a dash.
fn Writer.might_read_as_another(self, index: Int) -> Bool {
  word = if index < @source.words.size { @source.word(index) } else { "" }

  @text.bytes.last() is some('.' | '-' | ']')
    or is_minus(char_at(word, 0) else ' ')
    or (ends_with_sign(@text) and begins_with_amount(word))
    or (joins_numbers(@text, word) and @is_shortened(index))
}

// A single mark joins no marker to a word, but it would join the marker's bracket, as in
// "dogs’[a]".
fn Writer.would_join_bracket(self, index: Int) -> Bool {
  @selection.fates.get(index) == :replaced
    and begins_with_superscript(@source.word(index))
    and char_before(@text, @text.size) is some('\'' | '’')
}

// A single quotation mark would join the words or the brackets that touch its two sides. A marker
// in superscript doesn't count after a closing one. `close` is the new shape of its pair's closer.
fn Writer.would_read_as_apostrophe(self, mark: Mark, close: Str) -> Bool {
  if not close.char_list().all(is_apostrophe) { return false }
  if mark.role is :closes(_) and begins_with_superscript(@source.text[mark.end()..]) {
    return false
  }

  touches_before =
    @source.words.get(mark.gap - 1)?.end == mark.at or char_before(@source.text, mark.at) == ']'
  touches_after =
    @source.words.get(mark.gap)?.start == mark.end() or char_at(@source.text, mark.end()) == '['
  fates = @selection.fates.slice(mark.gap - 1, mark.gap + 1) else return false

  touches_before and touches_after and not fates.has(:omitted)
}

// Whether the last word so far would go on into word `index`, if these marks were copied between
// them.
fn Writer.would_break_word(self, marks: [Mark], index: Int) -> Bool {
  line = @text.trim_end_chars(spaces_and_tabs)
  if index == @source.words.size
      or not is_hyphen_or_en_dash(char_before(line, line.size) else ' ') {
    return false
  }

  (_, ending) = unicode.split_suffix_where(line, c => not c.is_space())

  // The "[ed]" of "walk-⏎[ed]" is part of a word, which a letter can stand for here.
  is_continued = ending.starts_with("[") and index > 0 and has_line_break(@source.word(index - 1))
  last = if is_continued { "x{ending}" } else { "{ending}" }
  shown = marks.filter(mark => @is_shown(mark))
  word = if @selection.brackets.get(index) is some(bracket) and not bracket.keeps_original {
    @shortening(bracket, :as_written) else "[{bracket.text}]"
  } else {
    "{@source.word(index)}"
  }

  is_enclosed = marks.any(mark => mark.char == '[' and @shown_inside(mark) == 1)
  next = Text.from_chars(shown.map(mark => mark.char)) + word + if is_enclosed { "]" } else { "" }

  find_words(last + next).any(span => span.start < last.size < span.end)
}

// Whether this is a square bracket of the source's that now shows one word, and once held more, if
// only a line break.
fn Writer.is_trimmed_bracket(self, mark: Mark) -> Bool {
  partner = mark.partner_gap else return false
  if mark.role is not :opens(:square) | :closes(:square) or @shown_inside(mark) != 1 {
    return false
  }

  word = @source.words[min(mark.gap, partner)]
  is_whole = char_before(@source.text, word.start) == '[' and char_at(@source.text, word.end) == ']'

  is_joined = not @style.is_block and has_line_break(word.text_in(@source.text))

  (partner - mark.gap).abs() > 1 or not is_whole or is_joined
}

fn Writer.is_shortened(self, index: Int) -> Bool {
  @selection.brackets.get(index) is some(bracket) and @shortening(bracket, :as_written) is not none
}
