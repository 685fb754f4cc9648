// Matches each closing mark with the last opening mark that's still open.

part of punctuation

// Two marks, by their numbers.
data Match { opener: Int, closer: Int }

type Matcher {
  text: Str,
  pair: Pair,

  // The marks that are yet to be closed.
  open: List<Int> = [],

  // The last match, while its closer may yet turn out to be an apostrophe.
  tentative: Match? = none,

  // For a curly opener, the first inch mark that could close it.
  inch_marks: Map<Int, Int> = Map(),
}

// Each kind is matched on its own, so that a stray quotation mark can't upset the brackets.
fn match_pairs(text: Str, edit marks: [Mark], pair: Pair) {
  first =
    marks.find_where(mark => mark.role == :opens(pair) or mark.role == :closes(pair)) else return
  var matcher = Matcher { text, pair }
  for index in first..marks.size {
    if marks[index].role == :opens(pair) {
      matcher.add_opener(edit marks, index)
    } else if marks[index].role == :closes(pair) {
      matcher.add_closer(edit marks, index)
    }
  }

  matcher.close_at_inches(edit marks)
}

fn Matcher.add_opener(edit self, edit marks: [Mark], opener: Int) {
  @tentative = none
  if @continues_speech(marks[opener]) { marks[opener].role = :reopens } else { @open.push(opener) }
}

// Whether an opening mark only begins a further paragraph of a speech that's still open.
fn Matcher.continues_speech(self, mark: Mark) -> Bool {
  @pair.is_quote() and not @open.is_empty() and begins_line(@text, mark.at)
}

fn begins_line(text: Str, at: Int) -> Bool {
  text[..at].trim_end_chars(spaces_and_tabs).ends_with("\n")
}

fn Matcher.add_closer(edit self, edit marks: [Mark], closer: Int) {
  if @open.is_empty() and may_open_instead(@text, marks[closer]) {
    marks[closer].role = :opens(@pair)
    return @add_opener(edit marks, closer)
  }

  is_sure = not may_be_suffix(@text, marks[closer])
  if not is_sure and @set_aside_as_inches(marks, closer) { return }
  if is_sure and @open.is_empty() { @undo_tentative(edit marks) }

  found = Match { opener: @open.pop() else return, closer }
  pair_up(edit marks, found)
  @tentative = if is_sure { none } else { found }
}

// A sure closer with nothing to close shows that the last one was an apostrophe, as in ‘the dogs’
// bowl’. So that one's opener is open again.
fn Matcher.undo_tentative(edit self, edit marks: [Mark]) {
  mistaken = @tentative else return
  marks[mistaken.closer].partner_gap = none
  @open.push(mistaken.opener)
}

// The straight mark of 2" closes a curly speech only if nothing else does. Returns true if this
// closer is such a mark, and so has been left for `close_at_inches`.
fn Matcher.set_aside_as_inches(edit self, marks: [Mark], closer: Int) -> Bool {
  opener = @open.last() else return false
  if marks[opener].char != '“' or marks[closer].char != '"' { return false }
  _ = @inch_marks.get_or_insert(opener, closer)
  true
}

fn Matcher.close_at_inches(self, edit marks: [Mark]) {
  for opener in @open {
    if @inch_marks.get(opener) is some(closer) { pair_up(edit marks, Match { opener, closer }) }
  }
}

fn pair_up(edit marks: [Mark], found: Match) {
  marks[found.opener].partner_gap = marks[found.closer].gap
  marks[found.closer].partner_gap = marks[found.opener].gap
}
