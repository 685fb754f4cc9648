// Goes through the default word lists. They're written out again here, so that losing or
// misspelling an entry fails a test.
import quotetrim { Style, Substitution, english_abbreviations, english_negations, quote, span_of }
import ./helpers { trace_of, trim, warned }

const negations: List<Text> = [
  "no", "not", "never", "none", "nobody", "nothing", "nowhere", "neither", "nor", "non", "cannot",
  "without", "hardly", "scarcely", "barely", "rarely", "seldom", "ain't", "amn't", "aren't",
  "can't", "couldn't", "daren't", "didn't", "doesn't", "don't", "hadn't", "hasn't", "haven't",
  "isn't", "mayn't", "mightn't", "mustn't", "needn't", "oughtn't", "shan't", "shouldn't", "wasn't",
  "weren't", "won't", "wouldn't",
]

const abbreviations: List<Text> = [
  "adm", "amb", "approx", "assn", "atty", "ave", "capt", "col", "corp", "dept", "esq", "etc", "fig",
  "gen", "gov", "hon", "inc", "lieut", "maj", "messrs", "mlle", "mme", "pres", "prof", "rep", "rev",
  "sec", "sen", "supt", "univ", "viz", "vol",
]

expect english_negations.sorted() == negations.sorted()
expect english_abbreviations.sorted() == abbreviations.sorted()

fn forms_of(word: Str) -> List<Text> {
  [word, word[..1].upper_ascii() + word[1..], word.upper_ascii(), word.replace("'", "’")]
}

test "each default negation draws a warning when it's cut from the start, middle or end" {
  for word in negations.flat_map(forms_of) {
    marked = ["{word} |we went|.", "|We| {word} |went|.", "|We went|, {word}."]
    for request in marked { expect warned(request) == ["cut_negation {word}"] }
  }
}

test "a footnote's marker doesn't hide a negation" {
  marker = each("¹", "²³", "12", "[a]", "[a][b]", "[sic]")
  for word in negations.flat_map(forms_of) {
    expect warned("|We| {word}{marker} |went|.") == ["cut_negation {word}{marker}"]
  }
}

test "each default negation draws a warning when it's replaced" {
  for word in negations.flat_map(forms_of) {
    source = "We {word} went."
    span = span_of(source, word)
    quotation = quote(source, [span_of(source, source)], [Substitution { span, text: "all" }])
    expect quotation.warnings.map(warning => (warning.concern, warning.span))
      == [(:cut_negation, span)]
    expect trace_of(source, quotation.text).warnings == quotation.warnings
  }
}

test "no default negation draws a warning when it's kept, or goes with its whole sentence" {
  for word in negations.flat_map(forms_of) {
    expect warned("|We {word}| once |went|.").is_empty()
    expect warned("|We went|. They {word} came. |We left|.").is_empty()
  }
}

test "each default abbreviation carries its sentence on" {
  for word in abbreviations {
    expect warned("It is not the {word}. |Jackson met|.") == ["cut_negation not"]
    expect trim("The {word}. |Jackson met|.", Style { marks_ends: true }) == "“. . . Jackson met.”"
  }
}
