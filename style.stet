// A publisher's conventions for quotations.

// The outermost quotation marks. Those inside them alternate between the inner and the outer pair.
pub table Marks | open: Str | close: Str | inner_open: Str | inner_close: Str {
  double        | "“"       | "”"        | "‘"             | "’"
  single        | "‘"       | "’"        | "“"             | "”"
  straight      | "\""      | "\""       | "'"             | "'"
}

pub table Ellipsis | written: Str {
  spaced           | ". . ."
  dots             | "..."
  character        | "…"
  bracketed        | "[…]"
}

// The case of a quotation's first letter. `lowercase` only undoes a capital that began a sentence.
pub type Opening = as_written | capital | lowercase

pub type Ending =
  | as_written  // It ends with a stop only if the source has one there.
  | full_stop   // It stands alone, so it always ends with a stop.
  | run_on      // The writer's sentence goes on after it, so it loses a period, but not a ? or a !.

pub data Style {
  marks: Marks = :double,
  ellipsis: Ellipsis = :spaced,
  opening: Opening = :as_written,
  ending: Ending = :as_written,

  // Whether an ellipsis also shows that the quotation begins or ends partway through a sentence.
  marks_ends: Bool = false,

  // Whether a period that's added at a cut goes inside closing quotation marks, as in American use.
  periods_inside: Bool = true,

  // A block quotation has no marks around it, and keeps the source's line breaks.
  is_block: Bool = false,

  // The words and phrases that draw a warning when they're cut.
  negations: List<Text> = english_negations,

  // A dot after one of these doesn't end a sentence.
  abbreviations: List<Text> = english_abbreviations,

  // Words such as "well-known" and "unsafe", which settle whether a hyphen at the end of a line
  // stays.
  spellings: List<Text> = [],

  // Whether the markers of footnotes are dropped, with a note where a reader has to be told.
  drops_footnotes: Bool = false,

  // Whether a substitution that only changes a word's ending brackets just that, as in "walk[ed]".
  shortens_substitutions: Bool = false,
}

pub const english_negations: List<Text> = word_list("""
  no not never none nobody nothing nowhere neither nor non cannot without hardly scarcely barely
  rarely seldom ain't amn't aren't can't couldn't daren't didn't doesn't don't hadn't hasn't haven't
  isn't mayn't mightn't mustn't needn't oughtn't shan't shouldn't wasn't weren't won't wouldn't
  """)

pub const english_abbreviations: List<Text> = word_list("""
  adm amb approx assn atty ave capt col corp dept esq etc fig gen gov hon inc lieut maj messrs mlle
  mme pres prof rep rev sec sen supt univ viz vol
  """)

fn word_list(text: Str) -> List<Text> { text.words().map(word => "{word}") }
