// A number keeps its sign and its unit, and a bracket in a word stands for all of it or for none.
import quotetrim { Span, Style, Substitution, check, quote, span_of }
import ../text/words { find_words }
import ./helpers { passes, trace_of, trim }

test "the check refuses a bracket that stands for a part of a number" {
  expect not passes("It cost $1,000,000 today.", "“It cost $1[] today.”")
  expect not passes("It moved -5% today.", "“It moved []5% today.”")
  expect passes("In 1990s it grew.", "“In 1990[] it grew.”")
}

// A word is built from its pieces, so these tests know where its numbers are without reading it.
fn any_pieces() -> List<Text> {
  number = each("75", "1,024", "3.50", "1.024,5", "2½", "٣٤")
  (lead, sign) = each(
    ("", ""),
    ("", "-"),
    ("", "−"),
    ("$", ""),
    ("", "-$"),
    ("", "-US$"),
    ("x=", "-"),
    ("Fv-", ""),
    ("v", ""),
  )

  (lead.char_list().map(c => "{c}") + [sign + number])
    + each("", "%", "km", "-ab").char_list().map(c => "{c}")
}

// Returns the offsets at which a word may be divided.
fn joints(pieces: [Text]) -> List<Int> {
  List.filled_by(pieces.size + 1, count => pieces[..count].join("").size)
}

test "a bracket passes just when both of its ends are outside the word's number" {
  pieces = any_pieces()
  word = pieces.join("")
  for start in 0..=word.size {
    for end in start..=word.size {
      if not (word.is_boundary(start) and word.is_boundary(end)) { continue }
      quoted = "{word[..start]}[]{word[end..]}"

      // Anything else isn't read as one word with a bracket in it.
      if find_words(quoted) != [Span { start: 0, end: quoted.size }] { continue }
      expect passes(word, quoted) == (joints(pieces).has(start) and joints(pieces).has(end))
    }
  }
}

test "that goes for what's between two brackets too" {
  expect not passes("a1,500b", each("[]500[]", "a[]1[]b", "[]5[]", "[A]1[]", "[]0b"))
  expect not passes("$.50", "[]50") and not passes("10¹²", "10¹[]")
  expect passes("a1500b500c", each("[]500[]", "[]1500[]", "a[]b[]c", "[A][]500c"))
  expect passes("F-5", each("[f][]5", "[]5", "F[]"))
}

fn any_amount() -> (Str, Str) {
  (
    each("$100", "$1000", "$100,000", "$100.5", "$100½", "-100", "-1000", "-100.5"),
    each("", "s", "%"),
  )
}

test "a substitution is shortened only if the two words have the same number" {
  (before, after) = (any_amount(), any_amount())
  (original, text) = (before.0 + before.1, after.0 + after.1)
  source = "so {original} then"
  change = Substitution { span: span_of(source, original), text }
  quotation =
    quote(source, [span_of(source, source)], [change], Style { shortens_substitutions: true })

  // Only letters make a bracket part of a word, so a percent sign can't take their place.
  is_shortened = before.0 == after.0 and original != text and (before.1, after.1) != ("s", "%")
  expect quotation.text
    == if is_shortened { "“so {after.0}[{after.1}] then”" } else { "“so [{text}] then”" }
}

test "a loss isn't quoted as a gain" {
  amount = each("-€5", "–5", "-$.50", "-½")
  expect trim("It was |{amount} in all|.") == "“{amount} in all.”"
}

const minus_signs: List<Text> = ["-", "\u{2010}", "\u{2011}", "‒", "–", "−"]

test "a negative amount keeps its sign at every cut, and is never taken for the positive one" {
  amount = each("", "$", "€", "£", "₹", "US$") + each("5", "1,000.5", ".50", "½", "٥", "∞")
  loss = each(minus_signs) + amount
  expect trim("|{loss}| in all") == "“{loss}”"
  expect trim("|Net| profit: |{loss}|") == "“Net …: {loss}”"
  expect trim("|Net| profit (|{loss}|)") == "“Net … ({loss})”"
  expect check("It was {loss}", amount) is :unfaithful(:not_in_source(_))
  expect check("It was {amount}", "“{loss}”") is :unfaithful(:not_in_source(_))
  for sign in minus_signs { expect trace_of(loss, sign + amount).changes.is_empty() }
}

test "the dash of a range or a pause isn't a sign" {
  before = each("3 – ", "3—", "3--", "3 a.m.–", "(3)–", "[3]–", "3′–", "May–")
  expect trim("{before}|5 more|") == "“5 more”"
}

test "a number keeps its unit at every cut" {
  unit = each("%", "°", "'", "\"", "′", "\u{2033}", "‴")
  expect trim("|It is 6{unit}| long |and 2{unit}| wide") == "“It is 6{unit} … and 2{unit}”"
}
