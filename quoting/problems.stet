// The reasons why a request can't be turned into a quotation.
import /text/words { Span }

pub type Problem =
  | not_found(Text)
  | bad_span(Span)
  | splits_word(Span)  // It could turn "can't" into "can", which the source never said.
  | has_no_words(Span)
  | nothing_quoted

Problem is Shown {
  fn text(self) -> Text {
    match self {
      :not_found(phrase) => "“{phrase}” wasn't found as whole words"
      :bad_span(span) => "{name(span)} is backward, splits a character or is outside the source"
      :splits_word(span) => "{name(span)} begins or ends inside a word"
      :has_no_words(span) => "{name(span)} has no words"
      :nothing_quoted => "the quotation would have no words outside brackets"
    }
  }
}

fn name(span: Span) -> Text { "the span {span.start}..{span.end}" }
