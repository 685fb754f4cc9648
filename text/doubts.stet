// The rule for a doubtful stop, which is a ? or a ! that may belong to another sentence than the
// last word that's shown before it. This says which stops are doubtful, when the word's own period
// ends the sentence instead, and what a quotation then has. README.md gives the rule in words.
import unicode
import ./characters { char_at, is_word_char }
import ./fates { Fate }
import ./markers { apparent_marker_end }
import ./passage { Passage, may_begin_sentence }
import ./punctuation { Mark }

// A word that may begin a sentence, and the gap that has the period or the ellipsis before it. Any
// words between the two are a footnote's marker.
data Start { word: Size, dot_gap: Size }

// A doubtful stop, and the period that may end the sentence in its place.
pub data Doubt { stop: Mark, own_period: Mark? }

pub type Doubts {
  source: read Passage,
  fates: [Fate],
  starts: List<Start>,

  // For each word, whether an earlier word of its sentence is shown.
  has_lead: List<Bool>,
}

pub fn Doubts.new(source: Passage, fates: [Fate]) -> Doubts {
  var starts = List<Start>(), has_lead = List<Bool>(), is_led = false
  for word in 0..fates.size {
    for mark in source.gap(word) {
      if mark.char is '.' | '…' and start_after(mark, source) is some(start) { starts.push(start) }
    }

    // Between two words that are shown, the dot of "Mr. Smith" is taken to end nothing.
    if is_led {
      may_begin = starts.last()?.word == word and not are_both_shown(fates, word)
      is_led = not may_begin and not source.is_between_sentences(word)
    }

    has_lead.push(is_led)
    is_led = is_led or fates[word] != :omitted
  }

  Doubts { source, fates, starts, has_lead }
}

// Whether a gap has a word that's shown on each side.
fn are_both_shown(fates: [Fate], gap: Int) -> Bool {
  fates[gap - 1] != :omitted and fates.get(gap) is some(:kept | :replaced)
}

fn start_after(dot: Mark, source: Passage) -> Start? {
  var at = dot.end()
  while char_at(source.text, at) is some(c) and not c.is_space() {
    if apparent_marker_end(source.text, at) is some(end) {
      at = end
    } else if may_stand_between(c) {
      at += c.utf8_size()
    } else {
      return none
    }
  }

  at += unicode.split_prefix_where(source.text[at..], may_stand_between).0.size
  first = try char_at(source.text, at)
  if not unicode.is_digit(first) and not may_begin_sentence(source.text[at..]) { return none }

  Start {
    word: dot.gap + (try source.words[dot.gap..].find_where(word => word.end > at)),
    dot_gap: dot.gap,
  }
}

// Whether this may come between one sentence's stop and the next one's first word.
fn may_stand_between(c: Char) -> Bool {
  not is_word_char(c) and c is not '.' | '…' | '?' | '!' | ',' | ';' | ':'
}

// Returns the first of some marks that's doubtful after `word`. Any ? and ! among them have to be
// from one gap.
pub fn Doubts.first_among(self, marks: [Mark], word: Int) -> Mark? {
  last = try marks.last_where(mark => mark.asks_or_exclaims())
  if @has_start_between(word, last) { return marks.first_where(mark => mark.asks_or_exclaims()) }
  speech_end = try @speech_end(word, last)

  marks.first_where(mark => mark.asks_or_exclaims() and mark.at >= speech_end)
}

// Whether a new sentence may begin after `word` and before a stop.
fn Doubts.has_start_between(self, word: Int, stop: Mark) -> Bool {
  @starts.get(@starts.partition_point(start => start.word <= word)) is some(next)
    and next.word < stop.gap
}

// If a speech holds `word` and all else that's shown of a stop's sentence, and closes before that
// stop, returns where.
fn Doubts.speech_end(self, word: Int, stop: Mark) -> Size? {
  closer = try @source.gaps(word + 1, stop.gap).last_where(mark => {
    mark.at < stop.at
      and mark.role is :closes(pair)
      and pair.is_speech()
      and mark.partner_gap is some(gap)
      and gap <= word
  })

  opener_gap = try closer.partner_gap
  if @has_lead[opener_gap] { return none }

  // The sentence has more to it in “Safe”? he asked, and is copied whole in “Safe”? He laughed.
  if are_both_shown(@fates, stop.gap) {
    goes_on = unicode.is_lower(char_at(@source.word(stop.gap), 0) else ' ')
    if goes_on or (closer.gap == stop.gap and @source.is_between_sentences(opener_gap)) {
      return none
    }
  }

  closer.end()
}

// Returns the doubt about some marks that are to follow the word before `gap`. If a bracket
// replaces that word, `last_shown` is the first that it replaces, and otherwise it's the word
// itself.
pub fn Doubts.find(self, marks: [Mark], gap: Size, last_shown: Int) -> Doubt? {
  stop = try @first_among(marks, last_shown)

  // A doubt that's only about the words inside a bracket says nothing of the last one's period.
  is_inside_bracket = last_shown != gap - 1 and @first_among(marks, gap - 1) is none

  Doubt { stop, own_period: if is_inside_bracket { none } else { @period_before(gap, stop) } }
}

// Returns the period of the word before `gap`, or of the word whose marker that is.
fn Doubts.period_before(self, gap: Size, stop: Mark) -> Mark? {
  start = @starts.get(@starts.partition_point(other => other.word < gap))
  dot_gap = if start is some(next) and next.word == gap { next.dot_gap } else { gap }
  if dot_gap == 0 { return none }

  @source.gap(dot_gap).first_where(mark => {
    mark.char == '.'
      and mark.role is :stop | :suffix | :ellipsis(:also_stop | :also_suffix)
      and mark.at < stop.at
  })
}

// Returns what `quote` writes for the marks that a doubt was found among. If there's an own period,
// the doubtful stops give way to it. `absorbed` has the offsets of the marks that substitutions
// took.
pub fn Doubts.settled(
  self,
  doubt: Doubt,
  marks: [Mark],
  gap: Size,
  absorbed: Set<Int>,
) -> List<Mark> {
  claim every mark in result { marks.has(mark) or mark.char == '.' }

  period = doubt.own_period else return marks.list()

  // With no space after it, a doubtful stop may be all that divides two words.
  last = marks.last_where(mark => mark.role is :space or mark.asks_or_exclaims())
  if are_both_shown(@fates, gap) and last?.role != :space { return marks.list() }

  stop = doubt.stop
  is_lost = @is_lost(period, is_absorbed: absorbed.has(period.at))

  marks
    .filter(mark => not mark.asks_or_exclaims() or mark.at < stop.at or (is_lost and mark == stop))
    .map(mark => if mark == stop { Mark { ..stop, char: '.' } } else { mark })
}

// A period has to be written anew if it went with its word. So it does at a cut, if it's one of
// four dots or has a bracket after it, as in "U.S. [sic]".
fn Doubts.is_lost(self, period: Mark, is_absorbed: Bool) -> Bool {
  is_cut = @fates.get(period.gap) is none | some(:omitted)
  match @fates[period.gap - 1] {
    :omitted => true
    :replaced if is_absorbed => true
    else => is_cut and (period.role is :ellipsis(_) or is_absorbed)
  }
}

// If the word before a gap may end its sentence with its own period, returns the marks that `check`
// accepts there besides the source's. They have no ? or ! at all.
pub fn Doubts.ending_at_own_period(self, gap: Size) -> List<Mark>? {
  marks = @source.gap(gap)
  if @find(marks, gap, last_shown: gap - 1)?.own_period is none { return none }

  marks.filter(mark => not mark.asks_or_exclaims())
}
