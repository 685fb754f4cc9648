// What's written between two words that are both shown. spacing.stet says where that needs a space
// that the source doesn't have.

part of writer

// Copies what's between two words that are both shown.
fn Writer.add_gap(edit self, index: Size) {
  gap = @source.gap(index)

  // Most gaps have no stop to doubt, and are spared a copy.
  if not gap.any(mark => mark.asks_or_exclaims()) { return @add_marks(gap, index) }
  @add_marks(@settle_and_warn(gap, index), index)
}

// Returns what to write for some marks that are to follow the word before `gap`. If they have a
// doubtful stop, it's recorded for a warning, whether it's written or not.
fn Writer.settle_and_warn(edit self, marks: [Mark], gap: Size) -> List<Mark> {
  claim every mark in result { marks.has(mark) or mark.char == '.' }

  doubt = @doubts.find(marks, gap, @last_shown) else return marks.list()
  @guessed_stops.push(doubt.stop)
  @doubts.settled(doubt, marks, gap, @selection.absorbed)
}

// Writes the marks that go before word `index`.
fn Writer.add_marks(edit self, gap: [Mark], index: Int) {
  proved require every mark in gap { is_copyable(mark, @source) }

  if @style.is_block { @add_block_marks(gap, index) } else { @add_run_in_marks(gap, index) }
  if @needs_space_before_word(index, gap) { @add_space() }
}

// Outside a block, a line break is a space, unless it's one such as that of "said—⏎no".
fn Writer.add_run_in_marks(edit self, gap: [Mark], index: Int) {
  proved require every mark in gap { is_copyable(mark, @source) }

  dividers = Dividers(gap)
  dropped = if gap.any(ends_line) {
    @source.spaceless_break(index, mark => @is_shown(mark))
  } else {
    none
  }

  for mark in gap {
    if dropped is some(span) and span.start <= mark.at < span.end { continue }
    @add_spaced_mark(mark, dividers)
  }
}

// A block keeps a line break, unless it would make one broken word of two, as in "pre-⏎[or]".
fn Writer.add_block_marks(edit self, gap: [Mark], index: Int) {
  proved require every mark in gap { is_copyable(mark, @source) }

  dividers = Dividers(gap)
  line_end = gap.find_where(ends_line) else gap.size
  for mark in gap[..line_end] { @add_spaced_mark(mark, dividers) }

  rest = gap[line_end..]
  joins_lines = not rest.is_empty() and @would_break_word(rest, index)
  for mark in rest {
    if joins_lines and mark.role is :space {
      @add_space()
    } else {
      @add_spaced_mark(mark, dividers)
    }
  }
}

fn ends_line(mark: Mark) -> Bool { mark.char is '\r' | '\n' }

fn Writer.add_spaced_mark(edit self, mark: Mark, dividers: Dividers) {
  proved require is_copyable(mark, @source)

  if @needs_space_before(mark, dividers) { @add_space() }
  @add_mark(mark)
  if @needs_space_after(mark, dividers) { @add_space() }
}

fn Writer.add_mark(edit self, mark: Mark) {
  proved require is_copyable(mark, @source)

  if @is_absorbed(mark) { return }
  match mark.role {
    :space if not @style.is_block and mark.char != '\u{a0}' => @add_space()
    :opens(pair) | :closes(pair) if pair.is_quote() => @add_quotation_mark(mark)
    :reopens => {}
    else => @copy_mark(mark)
  }

  if mark.role is :opens(:square) and mark.opens_pair() { @bracket_depth += 1 }
  if mark.role is :closes(:square) and mark.closes_pair() { @bracket_depth -= 1 }
}

// A mark's shape comes from how deep it is in the quotation, whatever shape it had in the source.
fn Writer.add_quotation_mark(edit self, mark: Mark) {
  if mark.closes_pair() { @quote_depth -= 1 }
  level = if @style.is_block { @quote_depth } else { @quote_depth + 1 }
  marks = @style.marks
  (open, close) = if level % 2 == 0 {
    (marks.open, marks.close)
  } else {
    (marks.inner_open, marks.inner_close)
  }

  needs_space = @would_read_as_apostrophe(mark, close)
  if mark.role is :opens(_) {
    if needs_space { @add_punctuation(" ") }
    @add_punctuation(open)
  } else {
    @add_punctuation(close)
    if needs_space { @add_punctuation(" ") }
  }

  if mark.opens_pair() { @quote_depth += 1 }
}
