// Quotes from sources that are made of whatever could confuse the reading of a quotation.
import quotetrim {
  Ellipsis, Ending, Marks, Opening, Span, Style, Substitution, Warning, check, quote, span_of,
}
import random
import unicode
import ../text/footnotes { before_note }
import ../text/page { Page }
import ../text/words { find_words }

const fragments: List<Text> = [
  "a|b|Go|not|dogs|tis|Dr|I|5|-5|¹|$|%|é|İ|ß|他|ʼ|\u{301}|ﬁ|or",
  " | | | |\n|\u{a0}|\u{ad}|\u{200d}",
  "-\n|-\n|–\n|\u{ad}\n|—\n|/\n",
  ".|. |,|;|:|?|!|-|—|/|...|…|´|–|\u{2011}|′|^",
  "[|[|]|]|[a]|[]|(|)|«|»|‹|›|\"|\"|'|“|”|‘|’",
].flat_map(row => row.split('|').map(fragment => "{fragment}"))

fn pick<T: Copy>(edit rng: random.Rng, choices: [T]) -> T { choices[rng.below(choices.size)] }

fn noise(edit rng: random.Rng, max_fragments: Int, choices: [Text] = fragments) -> Text {
  List.filled_by(1 + rng.below(max_fragments), _ => pick(edit rng, choices)).join("")
}

fn any_style(edit rng: random.Rng) -> Style {
  Style {
    marks: pick(edit rng, Marks.all),
    ellipsis: pick(edit rng, Ellipsis.all),
    opening: pick(edit rng, Opening.all),
    ending: pick(edit rng, Ending.all),
    marks_ends: rng.below(2) == 0,
    periods_inside: rng.below(2) == 0,
    is_block: rng.below(2) == 0,
  }
}

// Returns a text in capitals, without its spaces and punctuation.
fn letters_of(text: Str) -> Text {
  punctuation = " \n\u{a0}\u{ad}\u{200d}.,;:?!-—/…´–\u{2011}′^[]()«»‹›\"'“”‘’".char_list()
  unicode.upper(Text.from_chars(text.char_list().filter(c => not punctuation.has(c))))
}

// Returns false if the request was refused.
fn quotes_faithfully(edit rng: random.Rng, choices: [Text], wording: Str) -> Bool {
  source = noise(edit rng, 24, choices)
  style = any_style(edit rng)
  words = find_words(source)
  var keep = List<Span>(), substitutions = List<Substitution>(), chosen = "", first = 0
  while first < words.size {
    end = min(first + 1 + rng.below(2), words.size)
    span = Span {
      start: if rng.below(2) == 0 { words[first].start } else { words.get(first - 1)?.end else 0 },
      end: if rng.below(2) == 0 {
        words[end - 1].end
      } else {
        words.get(end)?.start else source.size
      },
    }

    first = end
    if rng.below(3) == 0 { continue }
    keep.push(span)
    if rng.below(4) > 0 {
      chosen.add(span.text_in(source))
      continue
    }

    text = (wording + noise(edit rng, 3, choices)).replace("[", "").replace("]", "")
    keeps_original = rng.below(2) == 0
    substitutions.push(Substitution { span, text, keeps_original })
    chosen.add(if keeps_original { span.text_in(source) + text } else { text })
  }

  quotation = quote(source, keep, substitutions, style) catch problem {
    expect problem is :nothing_quoted | :splits_pair(_)
    return false
  }

  expect check(source, quotation.text, style) is :faithful(_)
  expect letters_of(quotation.text) == letters_of(chosen)
  true
}

test "every quotation has just the letters that were chosen, and passes its own check" {
  var rng = random.new(each(0..4)), quoted = 0
  for _ in 0..2_000 {
    if quotes_faithfully(edit rng, fragments, "x") { quoted += 1 }
  }

  expect quoted > 1_200
}

// Words only run together where several rare marks meet, which is likelier when there are few
// kinds.
test "so does one from a source with only a few kinds of fragment" {
  var rng = random.new(each(0..4)), quoted = 0
  for _ in 0..4_000 {
    choices = List.filled_by(3 + rng.below(6), _ => pick(edit rng, fragments)) + ["a"]
    wording = noise(edit rng, 2, choices) + "x"
    if quotes_faithfully(edit rng, choices, wording) { quoted += 1 }
  }

  expect quoted > 2_000
}

test "dropping footnotes changes a quotation only by its markers and its note, and refuses none" {
  var rng = random.new(each(0..4)), noted = 0
  for _ in 0..1_000 {
    markers: List<Text> = ["[1]", "[2, 3]", "¹", ".4 ", "yes", "not", "not² ", " "]
    source = noise(edit rng, 20, List.filled_by(6, _ => pick(edit rng, fragments)) + markers)
    leaving = any_style(edit rng)
    style = Style { ..leaving, drops_footnotes: true }
    page = Page(source, style)
    keep = find_words(page.text).filter(_ => rng.below(4) > 0)
    bare = quote(page.text, keep, style: leaving) catch :nothing_quoted { continue }
    quotation = quote(source, keep.map(span => page.printed_span(span)), style: style)
    note = quotation.text.strip_prefix(bare.text) else panic("the text was changed")
    expect note is "" | " (footnote omitted)" | " (footnotes omitted)"
    expect quotation.warnings.map(warning => (warning.concern, page.text_span(warning.span)))
      == bare.warnings.map(warning => (warning.concern, warning.span))
    expect check(source, quotation.text, style) is :faithful(_)
    if note != "" { noted += 1 }

    marked = find_words(source).filter(_ => rng.below(4) > 0)
    copied = quote(source, marked, style: leaving) catch :nothing_quoted { continue }
    expect check(source, copied.text, style) is :faithful(_)
  }

  expect noted > 200
}

// Returns a substitution that begins as word `index` does, and may take the marks around it.
fn new_ending(edit rng: random.Rng, source: Str, words: [Span], index: Int) -> Substitution {
  word = words[index]
  stem = word.text_in(source).first_bytes(3 + rng.below(6))
  ending = pick(edit rng, ["", "s", "ed", noise(edit rng, 2)])
  wide = Span {
    start: words.get(index - 1)?.end else 0,
    end: words.get(index + 1)?.start else source.size,
  }

  Substitution {
    span: if rng.below(2) == 0 { word } else { wide },
    text: "{stem}{ending}".replace("[", "").replace("]", ""),
  }
}

// A space may be added, or a block's line break given up, to keep two words apart. And a soft
// hyphen goes with its break when a shortened word is joined up.
fn without_brackets_or_spaces(quotation: Str) -> Text {
  text = before_note(quotation) else quotation
  chars = text.replace("\u{ad}\n", "").replace("\u{ad} ", "").char_list()
  Text.from_chars(chars.filter(c => c is not '[' | ']' and not c.is_space()))
}

test "shortening only moves brackets, and changes no warning, refusal or verdict" {
  var rng = random.new(each(0..4)), shortened = 0
  for _ in 0..2_000 {
    stems: List<Text> = ["walk", "and", "not", "500", "(500)", "“and”", "[1]", " "]
    choices = List.filled_by(5, _ => pick(edit rng, fragments))
      + List.filled_by(3, _ => pick(edit rng, stems))
    source = noise(edit rng, 16, choices)
    whole = Style { ..any_style(edit rng), drops_footnotes: rng.below(4) == 0 }
    style = Style { ..whole, shortens_substitutions: true }
    words = find_words(source)
    var keep = List<Span>(), changes = List<Substitution>()
    for index, word in words {
      if rng.below(5) == 0 { continue }
      keep.push(word)
      if rng.below(2) == 0 { changes.push(new_ending(edit rng, source, words, index)) }
    }

    before = quote(source, keep, changes, whole) catch problem {
      expect quote(source, keep, changes, style) fails problem
      continue
    }

    after = quote(source, keep, changes, style)
    expect without_brackets_or_spaces(after.text) == without_brackets_or_spaces(before.text)
    expect after.warnings == before.warnings
    expect check(source, after.text, style) is :faithful(_)
    if after.text != before.text { shortened += 1 }
  }

  expect shortened > 200
}

test "any part of a text that splits no word is found, at or before its own place" {
  var rng = random.new(0)
  for _ in 0..5_000 {
    source = noise(edit rng, 16)
    edges = find_words(source).flat_map(word => [word.start, word.end].list()) + [0, source.size]
    (start, end) = (pick(edit rng, edges), pick(edit rng, edges))
    if start < end { expect span_of(source, source[start..end]).start <= start }
  }
}

test "the check gives a verdict on anything" {
  var rng = random.new(0), passed = 0
  for _ in 0..5_000 {
    (source, quotation) = (noise(edit rng, 40), noise(edit rng, 8))
    is_faithful = check(source, quotation) is :faithful(_)
    if is_faithful { passed += 1 }
    expect check(source, quotation, Style { drops_footnotes: true }) is :faithful(_)
      or not is_faithful
  }

  expect 0 < passed < 5_000
}

// Carrying a sentence on past a name changes which quotations and asides open partway through it.
test "a short name draws every warning that a long one does" {
  var rng = random.new(0), gained = 0
  for _ in 0..2_000 {
    long = List
      .filled_by(8, _ => {
        opener = pick(edit rng, ["", "", "“", "(", "\""])
        word = pick(edit rng, ["Jackson", "Jackson", "Not", "not", "art"])
        closer = pick(edit rng, ["", ".", ".", "?", ".”", "!”", ".)", ").", ".\""])
        "{opener}{word}{closer}"
      })
      .join(" ")

    // This name has six letters in seven bytes, so every word stays in its place.
    short = long.replace("Jackson", "Müller")
    kept = rng.below(8)
    before = quote(long, [find_words(long)[kept]]).warnings
    after = quote(short, [find_words(short)[kept]]).warnings
    expect before.all(warning => after.has(warning))
    if after.size > before.size { gained += 1 }
  }

  expect gained > 200
}

test "a list's number or an aside's dash adds negation warnings, and changes nothing else" {
  // The two are the same size, so every word stays in its place.
  (sure, doubtful) = each((" 2019", " 4.12"), (" xli", " xiv"), ("? •", "? —"), ("!*", "!-"))
  var rng = random.new(0), gained = 0
  for _ in 0..500 {
    source = List
      .filled_by(6, _ => {
        opener = pick(edit rng, ["", "", "“", "(", "["])
        word = pick(edit rng, ["Jackson", "Not", "not", "𝐍𝐨𝐭"])
        ending = pick(edit rng, ["", sure])
        closer = pick(edit rng, ["", "", ".", ".", "?", "...", ".”", ".)", "]"])
        "{opener}{word}{ending}{closer}"
      })
      .join(" ")

    keep = find_words(source).filter(_ => rng.below(3) == 0)
    phrases = [sure, doubtful].map(ending => "not{ending} Jackson")
    style = Style { ..any_style(edit rng), negations: phrases + ["not"] }
    before = quote(source, keep, style: style) catch :nothing_quoted { continue }
    after = quote(source.replace(sure, doubtful), keep, style: style)
    expect only_adds_negations(before.warnings, after.warnings)
    expect after.text == before.text.replace(sure.trim(), doubtful.trim()).replace("[X]li", "[X]iv")
    if after.warnings != before.warnings { gained += 1 }
  }

  expect gained > 20
}

fn only_adds_negations(before: [Warning], after: [Warning]) -> Bool {
  earlier = before.map(warning => (warning.concern, warning.span))
  later = after.map(warning => (warning.concern, warning.span))

  earlier.all(warning => later.has(warning))
    and later.all(warning => warning.0 is :cut_negation or earlier.has(warning))
}
