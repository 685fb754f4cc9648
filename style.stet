// A publisher's conventions for quotations.

pub data Style {
  // A dot after one of these doesn't end a sentence.
  abbreviations: List<Text> = english_abbreviations,
}

pub const english_abbreviations: List<Text> = word_list("""
  adm amb approx assn atty ave capt col corp dept esq etc fig gen gov hon inc lieut maj messrs mlle
  mme pres prof rep rev sec sen supt univ viz vol
  """)

fn word_list(text: Str) -> List<Text> { text.words().map(word => "{word}") }
