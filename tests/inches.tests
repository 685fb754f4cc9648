// A number's inches never become feet.
import quotetrim { Marks, Style, Substitution, quote, span_of }
import ./helpers { trim }

test "a mark after a fraction may stand for inches" {
  size = each(`2½"`, `¾"`)
  expect trim("|The crack was {size} wide.|") == "“The crack was {size} wide.”"
  expect trim("|The crack was {size}.|") == "“The crack was {size}.”"
  expect trim(`|He said "it was 2½" today.|`) == "“He said ‘it was 2½’ today.”"
}

test "inches that are typed as two marks keep both" {
  expect trim("|The crack was 2''.|", Style {}) == "“The crack was 2''.”"
}

fn any_number() -> Str {
  each("2", "2.5", "2 1/2", "5'10", "2½", "¾", "⅝", "⅒", "1\u{2044}2", "¹\u{2044}₁₆", "２", "٢")
}

test "any number keeps its inches as they were typed, wherever it's cut" {
  size = any_number() + each(`"`, "”", "\u{2033}", "''", "’’", "′′")
  style = Style { marks: each(Marks.all), is_block: each(false, true) }
  for layout in [
    "|It was # wide.|",
    "|It was #|.",
    "|It was #| or so |wide|.",
    "|So (#| wide)|,x|",
  ] {
    expect trim(layout.replace("#", size), style).contains(size)
  }

  source = "It was {size} wide."
  remark = Substitution { span: span_of(source, size), text: "sic", keeps_original: true }
  expect quote(source, [span_of(source, source)], [remark], style).text
    .contains("{size} [sic] wide")
}

test "inches don't close a speech that has a later mark to close it" {
  size = any_number() + `"`
  (open, close) = each((`"`, `"`), ("“", "”"))
  expect trim("|He said {open}it was {size} wide{close} today.|")
    == "“He said ‘it was {size} wide’ today.”"
}

test "straight inches don't close a curly speech, unless nothing else does" {
  size = any_number() + `"`
  (rest, quoted) = each(
    ("in 1984”", "in 1984’"),
    ("and “bad” too”", "and “bad” too’"),
    ("then.\n“It grew.”", "then. It grew.’"),
  )

  expect trim("|He said “it was {size} wide {rest} Go|")
    == "“He said ‘it was {size} wide {quoted} Go”"
  expect trim(`|He said “in 1984" and “then” too|`) == "“He said ‘in 1984’ and ‘then’ too”"
}

test "feet and inches keep their marks" { expect trim("|He is 6′| tall.") == "“He is 6′”" }
