// A range or a power is kept or cut whole.
import quotetrim { Span, Style, Substitution, check, quote, span_of }
import ./helpers { passes, trace_of, trim, warned }

test "half of a range or a power can't be quoted" {
  marked = each(
    "He faces 3–|5 years|.",
    "|He faces 3|–5 years.",
    "|It rose 5%|–10%.",
    "|It costs $3|–$5.",
    "|It is 10|^6.",
    "|It is 10|^-6.",
  )

  expect trim(marked) fails :splits_word(_)
}

test "the check refuses half of a range or a power" {
  (source, quotation) = each(
    ("He faces 3–5 years.", "“5 years”"),
    ("He faces 3–5 years.", "“He faces 3 . . . years”"),
    ("It rose 5%–10%.", "“It rose 5%”"),
    ("It costs $3–$5.", "“It costs $3”"),
    ("It is 10^6.", "“It is 10”"),
    ("It is 10^-6.", "“It is 10”"),
  )

  expect check(source, quotation) is :unfaithful(:not_in_source(_))
}

test "a range's en dash matches a hyphen, and the source's is copied" {
  (source, quoted) = (each("3–5", "3-5"), each("3–5", "3-5"))
  expect trace_of("He faces {source} years.", "“He faces {quoted} years.”").warnings.is_empty()
  expect trim("|He faces {source} years.|", Style {}) == "“He faces {source} years.”"
  expect warned("|He faces {source} years.|").is_empty()
}

test "an en dash after a letter or a period still divides two words" {
  (marked, text) = each(
    ("The London–|Paris train| runs 9 a.m.–5 p.m. daily.", "“Paris train”"),
    ("The London–Paris train runs 9 a.m.–|5 p.m. daily|.", "“5 p.m. daily.”"),
  )

  expect trim(marked, Style {}) == text
  expect warned(marked).is_empty()
}

fn any_range() -> Text {
  each("3", "-1,000.5", "5%", "$3", "9:30", "٣", "10^2")
    + each("–", "-")
    + each("5", "10%", ".5", "€5", "US$5", "½", "٥", "∞", "5–7")
}

fn any_power() -> Text {
  each("10", "2.5×10", "٣")
    + "^"
    + each("", "-", "\u{2011}", "–", "−")
    + each("6", ".5", "½", "2^3")
}

fn any_figure() -> Text {
  if each(true, false) { any_range() } else { any_power() }
}

test "no call takes a part of a range or a power, wherever it's divided" {
  figure = any_figure()
  source = "It is {figure} now."
  expect trim("It is |{figure}| now.") == "“{figure}”"
  expect trim("|It is| {figure} |now|.") == "“It is … now.”"
  expect trace_of(source, figure.replace("–", "-")).changes.is_empty()
  for at in 1..figure.size {
    if not figure.is_boundary(at) { continue }
    (first, second) = (figure[..at], figure[at..])
    expect trim("|It is {first}|{second} now.") fails :splits_word(_)
    expect trim("It is {first}|{second} now|.") fails :splits_word(_)
    expect span_of(source, "is {first}") fails :not_found(_)

    half = Substitution { span: Span { start: 0, end: "It is {first}".size }, text: "x" }
    expect quote(source, [span_of(source, source)], [half]) fails :splits_word(_)
    expect not passes(source, "{second} now") and not passes(source, "is {first} … {second} now")

    // A dash on its own is only punctuation, and quotes none of the figure.
    expect passes(source, "is {first}") == (first == "-")
    expect passes(source, "{first} [x] now") == (first == "-")
  }
}

test "any other en dash or caret divides two words" {
  (before, after) = each(
    ("3–", "May"),
    ("3– ", "5"),
    ("3km–", "5km"),
    ("2½–", "3"),
    ("−5–", "−3"),
    ("x^", "2"),
    ("5%^", "2"),
    ("10^", "n"),
    ("10^", "+6"),
    ("10^", "$6"),
    ("10^", "-$6"),
    ("10 ^", "6"),
    ("10^ ", "6"),
  )

  expect trim("{before}|{after} more|") == "“{after} more”"
}

test "a bracket inside a word doesn't stand for half of a range or a power" {
  expect not passes("He faces 3–5 years.", each("He faces 3[] years.", "He faces []5 years."))
  expect not passes("It is 10^6.", "It is 10[].")
}

test "a bracket may stand for all of a range or a power, or for letters beside it, but for no part" {
  figure = any_figure()
  expect passes("It is {figure} now.", "It is [many] now.")
  expect passes("a circa{figure}-year's term", "a []{figure}-year[] term")
  expect passes("circa{figure}", "[C]irca{figure}[s]")
  for at in 1..figure.size {
    if not figure.is_boundary(at) { continue }
    for quotation in ["is {figure[..at]}[]", "[or]{figure[at..]} now"] {
      expect (check("It is {figure} now.", quotation) is :unfaithful(:not_in_source(_)))
        == (quotation != "is -[]")
    }
  }
}
