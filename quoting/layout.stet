// Says what the text of a quotation may be made of. The writer is proved to keep to it.
import ../style { Style }
import ../text/fates { Fate, all_are }
import ../text/passage { Passage }
import ./capitals { has_new_initial }
import ./joining { is_respelling }
import ./shortening { is_shortening }

// The text accounts for each word of the source once and in order, with only punctuation between
// them. A kept word is written out, replaced ones become a bracket or a shortened word, and omitted
// ones become an ellipsis, which may be left off at the two ends.
pub spec fn is_layout(text: [u8], source: Passage, fates: [Fate], style: Style) -> Bool {
  any end in 0..fates.size + 1 {
    accounts_for(text, end, source, fates, style) and all_are(:omitted, fates, end, fates.size)
  }
}

// Whether the text accounts for the words before `end`.
pub spec fn accounts_for(
  text: [u8],
  end: Int,
  source: Passage,
  fates: [Fate],
  style: Style,
) -> Bool {
  opaque

  decreases text.size

  if text.size == 0 { return all_are(:omitted, fates, 0, end) }
  any at in 0..text.size {
    any first in 0..end + 1 {
      accounts_for(text[..at], first, source, fates, style)
        and is_piece(text[at..], first, end, source, fates, style)
    }
  }
}

// Whether one piece of the text may stand for the words from `first` up to `end`, if there are any.
pub spec fn is_piece(
  piece: [u8],
  first: Int,
  end: Int,
  source: Passage,
  fates: [Fate],
  style: Style,
) -> Bool {
  opaque
  (end == first and is_punctuation(piece, source, style))
    or (end == first + 1 and fates.get(first) == :kept and is_word(piece, first, source))
    or (all_are(:replaced, fates, first, end) and piece.first() == '[' and piece.last() == ']')
    or (all_are(:omitted, fates, first, end) and piece == style.ellipsis.written)
    or (end == first + 1
      and may_shorten(first, fates, style)
      and is_shortened(piece, first, source))
}

// Only a word that was kept may be outside brackets, unless the style shortens substitutions.
pub spec fn may_be_quoted(index: Int, fates: [Fate], style: Style) -> Bool {
  fates.get(index) == :kept or may_shorten(index, fates, style)
}

spec fn may_shorten(index: Int, fates: [Fate], style: Style) -> Bool {
  style.shortens_substitutions and fates.get(index) == :replaced
}

// The piece is a change to the source's word with its ending in brackets, as in "walk[ed]".
pub spec fn is_shortened(piece: [u8], index: Int, source: Passage) -> Bool {
  original = source.word_at(index) else return false
  any text: Text { piece == text and is_shortening(text, original) }
}

pub spec fn is_punctuation(piece: [u8], source: Passage, style: Style) -> Bool {
  marks = style.marks
  piece == " "
    or piece == "."
    or piece == marks.open
    or piece == marks.close
    or piece == marks.inner_open
    or piece == marks.inner_close
    or any mark in source.marks { piece == "{mark.char}" }
}

// The piece is the source's word, perhaps without its ligatures and line breaks, and perhaps with a
// bracket for its first letter, as in "[T]he".
pub spec fn is_word(piece: [u8], index: Int, source: Passage) -> Bool {
  original = source.word_at(index) else return false
  any written: Text {
    is_respelling(written, original)
      and (piece == written
        or any changed: Text { piece == changed and has_new_initial(changed, written) })
  }
}
