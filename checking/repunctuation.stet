// Finds where a quotation has the source's words, but not its punctuation.
import ../text/passage { Passage }
import ../text/punctuation { Mark, gap_span }
import ../text/words { Span }
import ../warning/warnings { Warning, warning_at }
import ./reading { Reading }

pub fn punctuation_warnings(source: Passage, reading: Reading, places: [Int]) -> List<Warning> {
  var warnings = List<Warning>()
  for term, place in places {
    quoted = reading.passage.gap(reading.word_numbers[term] + 1)
    is_same = if reading.terms.get(term + 1)?.link == :unmarked {
      outline(quoted) == outline(source.gap(place + 1))
    } else {
      reading.notes[term + 1].first() is some(:bracket(_))
        or has_fair_stop(quoted, source, place + 1)
    }

    if not is_same {
      end = source.words.get(place + 1)?.end else source.text.size
      warnings.push(
        warning_at(source, Span { start: source.words[place].start, end }, :changed_punctuation)
      )
    }
  }

  warnings
}

// Leaves out what a house style may change: spaces, quotation marks and the shapes of dashes.
fn outline(gap: [Mark]) -> List<Char> {
  var chars = List<Char>()
  for mark in gap {
    if mark.role is :space or mark.char is '\'' | '‘' | '’' | '"' | '“' | '”' | '„' { continue }

    is_dash = mark.char is '-' | '\u{2010}'..='\u{2015}'
    if not is_dash { chars.push(mark.char) } else if chars.last() != '-' { chars.push('-') }
  }

  chars
}

// At a cut, commas may come and go. But a question has to stay one, and a statement can't become
// one.
fn has_fair_stop(quoted: [Mark], source: Passage, gap: Int) -> Bool {
  match quoted.first_where(mark => mark.role is :stop) {
    some(stop) => stop.char == (source.next_stop(gap)?.char else '.')
    none => not source.gap(gap).any(mark => mark.role is :stop and mark.char == '?')
  }
}
