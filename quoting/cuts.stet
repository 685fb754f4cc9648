// What's written at the two ends of a quotation, and in place of the words that were cut from it.

part of writer

fn Writer.begin(edit self, first: Size) {
  proved require @next_word == first, first <= @selection.fates.size
  claim @next_word == first

  if not @style.is_block { @add_punctuation(@style.marks.open) }
  if @style.marks_ends and not @source.is_between_sentences(first) {
    @add_ellipsis(until: first)
    @add_space()
  }

  for mark in @remnants(Run { first: 0, end: first }) {
    if leans_right(mark) { @add_mark(mark) }
  }
}

fn Writer.cut(edit self, omitted: Run) {
  proved require all_are(:omitted, @selection.fates, @next_word, omitted.end)
  claim @next_word == omitted.end

  remnants = @remnants(omitted)
  has_stop = ends_sentence(remnants)
  enters_pair = remnants.any(mark => mark.gap == omitted.first and mark.opens_pair())
  var marks = @settle_and_warn(remnants, omitted.first)
  needs_stop = @source.is_between_sentences(omitted.end) and not has_stop and not enters_pair
  if needs_stop {
    @restore_stop(edit marks, omitted.first, after: 0)
  } else if not has_stop and @divider(omitted, enters_pair) is some(divider) {
    marks.insert(marks.count(mark => mark.at < divider.at), divider)
  }

  // Unless it follows a restored stop, the ellipsis stands where the first omitted word did.
  ellipsis_at =
    marks.count(mark => if needs_stop { not leans_right(mark) } else { mark.gap == omitted.first })
  if not @add_remnants(marks, ellipsis_at, until: omitted.end) { @add_space() }
}

// A semicolon or a colon beside a cut still divides what's left. A comma is only needed if it leads
// into a quotation or an aside.
fn Writer.divider(self, omitted: Run, enters_pair: Bool) -> Mark? {
  claim if result is some(mark) { @source.marks.has(mark) }

  for mark in @source.gap(omitted.first) {
    if mark.role is :pause or (enters_pair and mark.char == ',') { return mark }
  }

  if enters_pair {
    none
  } else {
    @source.gap(omitted.end).first_where(mark => mark.role is :pause)
  }
}

fn Writer.finish(edit self, end: Size) {
  proved require all_are(:omitted, @selection.fates, @next_word, @source.words.size)
  claim all_are(:omitted, @selection.fates, @next_word, @source.words.size)

  remnants = @remnants(Run { first: end, end: @source.words.size })
  var marks = @settle_and_warn(remnants, end)
  marks.retain(mark => not leans_right(mark) and not (@style.ending is :run_on and is_period(mark)))
  is_marked = @style.marks_ends and not @source.is_between_sentences(end)
  ellipsis_at: Int? = if is_marked { marks.count(mark => mark.gap == end) } else { none }

  var has_period_outside = false
  if @style.ending is :full_stop and not ends_sentence(remnants) {
    @restore_stop(edit marks, end, after: ellipsis_at else 0)
    goes_outside = not @style.periods_inside and not @style.is_block
    if goes_outside and marks.last() is some(last) and is_period(last) {
      marks.pop()
      has_period_outside = true
    }
  }

  _ = @add_remnants(marks, ellipsis_at, until: @source.words.size)
  if not @style.is_block { @add_punctuation(@style.marks.close) }
  if has_period_outside { @add_punctuation(".") }
}

// Ends a sentence that was cut off at `gap` with its own stop, so that a question stays a question.
// The stop goes somewhere after the first `after` marks.
fn Writer.restore_stop(edit self, edit marks: List<Mark>, gap: Size, after: Int) {
  claim every mark in marks { (old marks).has(mark) or is_copyable(mark, @source) }

  next = @source.next_stop(gap) else Mark { at: @source.text.size, char: '.', gap, role: :stop }
  [stop] = @settle_and_warn([next], gap) else return
  var at = max(after, marks.count(mark => mark.at < stop.at and not leans_right(mark)))
  if is_period(stop) and @style.periods_inside {
    while at > after and marks[at - 1].role is :closes(pair) and pair.is_quote() { at -= 1 }
  }

  marks.insert(at, stop)
}

// Returns the punctuation around and among the omitted words that the rest still needs.
fn Writer.remnants(self, omitted: Run) -> List<Mark> {
  claim every mark in result { @source.marks.has(mark) }

  @source.gaps(omitted.first, omitted.end).filter(mark => match mark.role {
    :opens(_) | :closes(_) => @survives(mark)
    :suffix | :stop => mark.gap == omitted.first
    :prefix => mark.gap == omitted.end
    :space | :reopens | :pause | :ellipsis(_) | :other => false
  })
}

// A pair outlives a cut if it still sets some of the quotation apart from the rest. Both of its
// marks get the same answer, which is what keeps the quotation balanced.
fn Writer.survives(self, mark: Mark) -> Bool {
  0 < @shown_inside(mark) < @shown_before[@source.words.size]
}

// Whether a cut leaves its sentence a stop. Ask this before a doubt is settled, since a stop that
// gives way to the period of "U.S." is gone then, and the sentence still needs no other.
fn ends_sentence(remnants: [Mark]) -> Bool { remnants.any(mark => mark.role is :stop) }

// Writes the marks after a word, with an ellipsis after the first `ellipsis_at` of them. Returns
// true if the last thing written belongs with the next word.
fn Writer.add_remnants(edit self, marks: [Mark], ellipsis_at: Int?, until: Size) -> Bool {
  proved require all_are(:omitted, @selection.fates, @next_word, until)
  proved require every mark in marks { is_copyable(mark, @source) }
  claim @next_word
    == if ellipsis_at is some(at) and 0 <= at <= marks.size { until } else { old @next_word }

  var is_leaning = false
  for at in 0..marks.size + 1 {
    if ellipsis_at == at {
      if not is_leaning { @add_space() }
      @add_ellipsis(until)
      is_leaning = false
    }

    mark = marks.get(at) else break
    if ellipsis_at == at {
      if @style.ellipsis is :spaced and mark.role is :stop | :pause { @add_space() }
    } else if is_period(mark) and @text.bytes.last() is some('.' | '!') {
      continue  // The end of "U.S." or "Yahoo!" serves as the period too.
    }

    if leans_right(mark) and not is_leaning { @add_space() }
    @add_mark(mark)
    is_leaning = leans_right(mark)
  }

  is_leaning
}

// Writes an ellipsis in place of the words that are left before word `until`.
fn Writer.add_ellipsis(edit self, until: Size) {
  proved require all_are(:omitted, @selection.fates, @next_word, until)
  claim @next_word == until

  @add_piece(@style.ellipsis.written, until)
}

fn leans_right(mark: Mark) -> Bool { mark.role is :opens(_) | :prefix }

fn is_period(mark: Mark) -> Bool { mark.role is :stop and mark.char == '.' }
