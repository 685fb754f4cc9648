// What's written at the two ends of a quotation, and in place of the words that were cut from it.

part of writer

fn Writer.begin(edit self, first: Size) {
  if not @style.is_block { @text.add(@style.marks.open) }
  for mark in @remnants(Run { first: 0, end: first }) {
    if leans_right(mark) { @add_mark(mark) }
  }
}

fn Writer.cut(edit self, omitted: Run) {
  remnants = @remnants(omitted)

  // The ellipsis stands where the first omitted word did, inside whatever enclosed that word.
  ellipsis_at = remnants.count(mark => mark.gap == omitted.first)
  if not @add_remnants(remnants, ellipsis_at) { @add_space() }
}

fn Writer.finish(edit self, end: Size) {
  remnants = @remnants(Run { first: end, end: @source.words.size })
  _ = @add_remnants(remnants.filter(mark => not leans_right(mark)), none)
  if not @style.is_block { @text.add(@style.marks.close) }
}

// Returns the punctuation around and among the omitted words that the rest still needs.
fn Writer.remnants(self, omitted: Run) -> List<Mark> {
  @source.gaps(omitted.first, omitted.end).filter(mark => match mark.role {
    :opens(_) | :closes(_) => @survives(mark)
    :suffix | :stop => mark.gap == omitted.first
    :prefix => mark.gap == omitted.end
    :space | :reopens | :pause | :ellipsis | :other => false
  })
}

// Writes the marks after a word, with an ellipsis after the first `ellipsis_at` of them. Returns
// true if the last thing written belongs with the next word.
fn Writer.add_remnants(edit self, marks: [Mark], ellipsis_at: Int?) -> Bool {
  var is_leaning = false
  for at in 0..marks.size + 1 {
    if ellipsis_at == at {
      if not is_leaning { @add_space() }
      @text.add(@style.ellipsis.written)
      is_leaning = false
    }

    mark = marks.get(at) else break
    if leans_right(mark) and not is_leaning { @add_space() }
    @add_mark(mark)
    is_leaning = leans_right(mark)
  }

  is_leaning
}

fn leans_right(mark: Mark) -> Bool { mark.role is :opens(_) | :prefix }
