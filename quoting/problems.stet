// The reasons why a request can't be turned into a quotation.
import ../text/words { Span }

pub type Problem =
  | not_found(Text)
  | bad_span(Span)
  | splits_word(Span)  // It could turn "can't" into "can", which the source never said.
  | has_no_words(Span)
  | nothing_quoted
  | not_kept(Span)
  | overlaps(Span)
  | splits_pair(Span)  // The reader couldn't tell which side of the mark the bracket belongs on.
  | bad_wording(Text)  // A bracket in it could let the editor's words out among the source's.

Problem is Shown {
  fn text(self) -> Text {
    match self {
      :not_found(phrase) => "“{phrase}” wasn't found as whole words"
      :bad_span(span) => "{name(span)} is backward, splits a character or is outside the source"
      :splits_word(span) => "{name(span)} begins or ends inside a word"
      :has_no_words(span) => "{name(span)} has no words"
      :nothing_quoted => "the quotation would have no words outside brackets"
      :not_kept(span) => "the substitution for {name(span)} covers words that aren't kept"
      :overlaps(span) => "the substitution for {name(span)} overlaps another"
      :splits_pair(span) => "the substitution for {name(span)} covers only one of a pair of marks"
      :bad_wording(text) => "the substitution “{text}” has to have a word, and no square brackets"
    }
  }
}

fn name(span: Span) -> Text { "the span {span.start}..{span.end}" }
