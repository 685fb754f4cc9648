// A range or a power is kept or cut whole.
import quotetrim { Style, check }
import ./helpers { trace_of, trim, warned }

test "half of a range or a power can't be quoted" {
  marked = each(
    "He faces 3–|5 years|.",
    "|He faces 3|–5 years.",
    "|It rose 5%|–10%.",
    "|It costs $3|–$5.",
    "|It is 10|^6.",
    "|It is 10|^-6.",
  )

  expect trim(marked) fails :splits_word(_)
}

test "the check refuses half of a range or a power" {
  (source, quotation) = each(
    ("He faces 3–5 years.", "“5 years”"),
    ("He faces 3–5 years.", "“He faces 3 . . . years”"),
    ("It rose 5%–10%.", "“It rose 5%”"),
    ("It costs $3–$5.", "“It costs $3”"),
    ("It is 10^6.", "“It is 10”"),
    ("It is 10^-6.", "“It is 10”"),
  )

  expect check(source, quotation) is :unfaithful(:not_in_source(_))
}

test "a range's en dash matches a hyphen, and the source's is copied" {
  (source, quoted) = (each("3–5", "3-5"), each("3–5", "3-5"))
  expect trace_of("He faces {source} years.", "“He faces {quoted} years.”").warnings.is_empty()
  expect trim("|He faces {source} years.|", Style {}) == "“He faces {source} years.”"
  expect warned("|He faces {source} years.|").is_empty()
}

test "an en dash after a letter or a period still divides two words" {
  (marked, text) = each(
    ("The London–|Paris train| runs 9 a.m.–5 p.m. daily.", "“Paris train”"),
    ("The London–Paris train runs 9 a.m.–|5 p.m. daily|.", "“5 p.m. daily.”"),
  )

  expect trim(marked, Style {}) == text
  expect warned(marked).is_empty()
}
