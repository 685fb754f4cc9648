// Reads a quotation as its reader would, and separates the source's words from the editor's marks.
import ../text/passage { Passage }
import ../text/punctuation { Mark }
import ../text/spelling { plain_spelling }
import ../text/words { Span, find_words }
import ./placement { Link, Term }

// What shows a reader that the editor changed something. A bracket's span is what it holds, and
// "[...]" is an ellipsis.
pub type EditorMark = ellipsis | bracket(Span)

pub data Reading {
  passage: Passage,

  // The words outside brackets.
  terms: List<Term>,

  // Each term's number among all the words of `passage`.
  word_numbers: List<Size>,

  // The editor's marks before each term, and then those after the last one.
  editor_marks: List<List<EditorMark>>,
}

pub fn Reading.new(quotation: Str, abbreviations: [Text]) -> Reading {
  passage = Passage(quotation, abbreviations)
  var terms = List<Term>(), word_numbers = List<Size>(), editor_marks = List<List<EditorMark>>()
  var pending = List<EditorMark>(), depth = 0, bracket_start: Size = 0, has_ellipsis = false
  for gap in 0..passage.words.size + 1 {
    for mark in passage.gap(gap) {
      match mark.role {
        :opens(:square) if mark.opens_pair() => {
          if depth == 0 {
            bracket_start = mark.end()
            has_ellipsis = false
          }

          depth += 1
        }
        :closes(:square) if mark.closes_pair() => {
          depth -= 1
          if depth > 0 { continue }
          is_ellipsis = has_ellipsis and mark.partner_gap == gap
          inside = Span { start: bracket_start, end: mark.at }
          pending.push(if is_ellipsis { :ellipsis } else { :bracket(inside) })
        }
        :ellipsis(_) => if depth == 0 { pending.push(:ellipsis) } else { has_ellipsis = true }
        else => {}
      }
    }

    if depth == 0 and gap < passage.words.size {
      terms.push(Term { spelling: plain_spelling(passage.word(gap)), link: link_of(pending) })
      word_numbers.push(gap)
      editor_marks.push(pending.take())
    }
  }

  editor_marks.push(pending)
  Reading { passage, terms, word_numbers, editor_marks }
}

fn link_of(editor_marks: [EditorMark]) -> Link {
  if editor_marks.is_empty() {
    :unmarked
  } else if editor_marks.has(:ellipsis) {
    :ellipsis
  } else {
    :bracket
  }
}

// Returns where a term is in the quotation.
pub fn Reading.span_of(self, term: Int) -> Span { @passage.words[@word_numbers[term]] }

// Returns the marks between a term and the next one, or the end.
pub fn Reading.marks_after(self, term: Int) -> [Mark] {
  @passage.gaps(@word_numbers[term] + 1, @word_numbers.get(term + 1) else @passage.words.size)
}

pub fn Reading.text_of(self, editor_mark: EditorMark) -> Text {
  if editor_mark is :bracket(inside) { inside.text_in(@passage.text) } else { "" }
}

pub fn Reading.words_of(self, editor_mark: EditorMark) -> List<Text> {
  text = @text_of(editor_mark)
  find_words(text).map(word => plain_spelling(word.text_in(text)))
}
