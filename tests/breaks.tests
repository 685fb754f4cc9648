// A word that's broken across lines is one word, and the check takes either spelling of it.
import quotetrim { Style, check }
import ./helpers { any_line_break, trace_of, trim, warned }

fn passes_cleanly(source: Str, quotation: Str) -> Bool {
  check(source, quotation) is :faithful(found)
    and found.warnings.is_empty()
    and found.changes.is_empty()
}

test "a broken word is kept or cut whole" {
  start = "The drug is un" + each("-", "\u{2010}", "\u{2011}", "\u{ad}") + any_line_break()
  expect trim("{start}|safe for children|.") fails :splits_word(_)
  expect trim("|{start}|safe for children.") fails :splits_word(_)
  expect check("{start}safe for children.", each("“safe for children”", "is un", "un … safe"))
    is :unfaithful(:not_in_source(_))
}

test "the check takes either spelling of a hyphen between letters, whichever text has the break" {
  broken = "un-{any_line_break()}safe"
  other = each("unsafe", "un-safe", "un\u{2011}safe", "un\u{ad}\nsafe", "un-\nsafe", "uns-\nafe")
  expect passes_cleanly("The drug is {broken} for children.", "“The drug is {other}”")
  expect passes_cleanly("It is {other}.", "“is {broken}”")
}

test "no other hyphen may come or go" {
  (one, other) = each(
    ("un\u{ad}\nsafe", "un-safe"),
    ("un-\nsafe", "uns-afe"),
    ("un-\nsafe", "un safe"),
    ("re-sign-\ning", "resigning"),
    ("re-sign", "resign"),
    ("COVID-\n19", "COVID19"),
    ("5-\nyear", "5year"),
    ("10^-\n6", "10^6"),
  )

  expect check(one, other) is :unfaithful(_) and check(other, one) is :unfaithful(_)
}

test "a broken range or power stays one" {
  source = "He faces 3–\n5 years for COVID-\n19 fraud at 10^-\n6."
  expect passes_cleanly(source, "He faces 3–5 years for COVID-19 fraud at 10^-6.")
  expect check(source, each("“He faces 35 years”", "“5 years”", "3[] years", "at 10"))
    is :unfaithful(:not_in_source(_))
}

test "some hyphens and dashes at the end of a line break nothing" {
  before = each("pre-\n\n", "pre -\n", "pre--\n", "pre—\n", "London–\n", "pre-\n(", "[]-\n")
  expect trim("{before}|war|") == "“war”"
}

test "a visible hyphen before the word and or or breaks nothing" {
  word = each("and", "or", "AND")
  expect trim("|Both pre-\n{word} post-war rules apply.|")
    == "“Both pre- {word} post-war rules apply.”"
  expect trim("pre-\n|{word}|.") == "“{word}.”"
  expect trim("|pre-\n{word}-\n(post)|") == "“pre- {word}- (post)”"
  expect trim("thous\u{ad}\n|{word}|") fails :splits_word(_)
  expect trim("re-\n|{word}{each("der", "-roll", "-\nder")}|") fails :splits_word(_)
}

test "a block quotation copies the break, with no warning" {
  source = "The drug is un{each("-", "\u{ad}")}{any_line_break()}safe for children."
  expect trim("|{source}|", Style { is_block: true }) == source
  expect trim("|e-\nmail|", Style { is_block: true, opening: :capital }) == "[E]-\nmail"
}

test "brackets in a word go with either spelling of each break" {
  source = "self-\ndeter-\nmination"
  quotation = each(
    "[S]elf-determination",
    "[S]elfdeter-mination",
    "self-determin[ed]",
    "[]-determination",
    "s[]f-determ[]",
  )
  expect trace_of(source, quotation).changes.size == 1
  expect check(source, each("[S]elf-determin-ation", "se-lf[]")) is :unfaithful(_)

  change = trace_of("unsafe", "[U]n-\nsafe").changes[0]
  expect change.kind is :capital and change.text == "[U]n-safe"
}

test "a break hides no negation, and no abbreviation before it" {
  word = each("ne-\nver", "can-\nnot", "not-\nguilty", "is-\nn't", "no\u{ad}\nbody")
  expect warned("|We| {word} |went|.") == ["cut_negation {word}"]
  expect warned("It is not {each("ap-\nprox", "Ca-\nlif", "x-\niv")}. |Five|.")
    == ["cut_negation not"]
}
