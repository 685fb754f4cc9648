// A word is kept or cut whole, and is the same word however it's typeset.
import quotetrim { check }
import ./helpers { trace_of, trim }

const apostrophes: List<Text> = ["'", "’", "‘", "‛", "ʼ", "´", "`", "′", "\u{ff07}"]
const hyphens: List<Text> = ["-", "\u{2010}", "\u{2011}"]
const invisible_joiners: List<Text> = ["", "\u{ad}", "\u{200c}", "\u{200d}", "\u{2060}"]

test "no shape of joiner divides a word, and each matches the others" {
  shapes = each(apostrophes, hyphens, invisible_joiners)
  shape = each(shapes)
  source = "So we{shape}ll go"
  expect trim("|So we|{shape}ll go") fails :splits_word(_)
  expect check(source, "So we") is :unfaithful(:not_in_source(_))
  for other in shapes {
    found = trace_of(source, "So we{other}ll go")
    expect found.changes.is_empty() and found.warnings.is_empty()
  }
}

test "a loss isn't quoted as a gain" {
  amount = each("-€5", "–5", "-$.50", "-½")
  expect trim("It was |{amount} in all|.") == "“{amount} in all.”"
}

test "feet and inches keep their marks" { expect trim("|He is 6′| tall.") == "“He is 6′”" }

const minus_signs: List<Text> = hyphens + ["‒", "–", "−"]

test "a negative amount keeps its sign at every cut, and is never taken for the positive one" {
  amount = each("", "$", "€", "£", "₹", "US$") + each("5", "1,000.5", ".50", "½", "٥", "∞")
  loss = each(minus_signs) + amount
  expect trim("|{loss}| in all") == "“{loss}”"
  expect trim("|Net| profit: |{loss}|") == "“Net …: {loss}”"
  expect trim("|Net| profit (|{loss}|)") == "“Net … ({loss})”"
  expect check("It was {loss}", amount) is :unfaithful(:not_in_source(_))
  expect check("It was {amount}", "“{loss}”") is :unfaithful(:not_in_source(_))
  for sign in minus_signs { expect trace_of(loss, sign + amount).changes.is_empty() }
}

test "the dash of a range or a pause isn't a sign" {
  before = each("3 – ", "3—", "3--", "3 a.m.–", "(3)–", "[3]–", "3′–", "May–")
  expect trim("{before}|5 more|") == "“5 more”"
}

test "a number keeps its unit at every cut" {
  unit = each("%", "°", "'", "\"", "′", "\u{2033}", "‴")
  expect trim("|It is 6{unit}| long |and 2{unit}| wide") == "“It is 6{unit} … and 2{unit}”"
}
