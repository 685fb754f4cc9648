// A question has to stay one, and a statement can't become one.
import quotetrim { Style }
import ./helpers { trace_of, trim }

const full_stop = Style { ellipsis: :character, ending: :full_stop }

test "a mark inside a sentence isn't taken for its stop" {
  expect trim("|He paid Smith| [?] ten dollars.") == "“He paid Smith”"
  expect trim("|He lied| to Acme Co.?", full_stop) == "“He lied?”"
  expect trim("|It is there| at example.com/?q=1 today.", full_stop) == "“It is there.”"
}

const stops: List<Text> = [".", "?", "!"]
const asides: List<Text> = ["[?]", "(?)", "(!)", "[?!]", "( ? )", " “?”"]

const inner_marks: List<Text> =
  asides + ["(why?) or", "et al.,", "Co.;", "Yahoo!,", "Yahoo!'s", "a.com/?q=1"]

fn is_repunctuated(source: Str, quotation: Str) -> Bool {
  trace_of(source, quotation).warnings.any(warning => warning.concern is :changed_punctuation)
}

test "a sentence that's cut short gets its own stop, and the check warns of any other" {
  stop = each(stops)
  rest = each("", " to")
    + " {each(inner_marks)} "
    + each("in cash", "Jackson", "Acme Co.", "Jackson (?)")
  ending = if stop == "." { rest.trim_suffix(".") + stop } else { rest + stop }
  expect trim("|He paid|{ending}", full_stop) == "“He paid{stop}”"
  expect trim("|He paid|{ending} |We left|.") == "“He paid{stop} … We left.”"
  expect trim("|He paid|{ending}") == "“He paid”"
  for quoted in stops {
    expect is_repunctuated("He paid{ending}", "He paid{quoted}") == (quoted != stop)
  }
}

test "a cut inside a sentence doesn't end it" {
  cut = each("", " ") + each(asides) + each(" a man ", " Jackson ")
  expect trim("|He paid|{cut}|ten dollars|.") == "“He paid … ten dollars.”"
  expect not is_repunctuated("He paid{cut}ten dollars.", "He paid … ten dollars.")
}

test "a bracket doesn't hide changed punctuation from the check" {
  expect is_repunctuated("He is guilty?", "He is guilty [sic].")
  expect is_repunctuated("You did that?", "You did [it].")
  expect is_repunctuated("He is guilty? Smith left.", "He is guilty. [She] left.")
  expect is_repunctuated("Let's eat, Grandma", "Let's eat [sic] Grandma")
}

test "wherever its brackets are, a quotation draws the warning just when its stop is changed" {
  (original, quoted) = (each(stops), each(stops))
  first = each(
    "You did that",
    "You did [it]",
    "You did that [sic]",
    "You [said] [it]",
    "You [said]",
    "You did [it? no!]",
  )
  second = each("", " Smith left.", " [She] left.", " … [She] left.")
  expect is_repunctuated("You did that{original} Smith left.", first + quoted + second)
    == (quoted != original)
}

test "an insertion makes no difference to the warning" {
  gaps: List<Text> = [" ", ", ", "; ", "—", ". ", "? "]
  (original, quoted) = (each(gaps), each(gaps))
  gap = each(quoted, " [sic]{quoted}", "{quoted}[my, my] ", " [sic]{quoted}[old] ")
  expect is_repunctuated("Let's eat{original}Grandma", "Let's eat{gap}Grandma")
    == (quoted != original)
}

test "punctuation that's copied along with a bracket draws no warning" {
  (source, quotation) = each(
    ("He paid [?] ten, [...] twice", "He paid [?] ten, [...] twice"),
    ("He asked “why?” and left.", "He asked “[how]?” and left."),
    ("You met Dr. Roe?", "You met [Ms]. Roe?"),
    ("He left early.", "He left[.]"),
    ("He left early. Did Roe?", "He left … [Doe]?"),
    ("Did Roe et al., or Doe?", "[D]id Roe et al."),
  )

  expect not is_repunctuated(source, quotation)
}

test "the check warns of a remark that's added at a cut, unless it's in brackets" {
  expect is_repunctuated("He won the race.", "He won" + each(" (?)", " (!) … race.", " ()?"))
  expect not is_repunctuated("He won the race.", "He won [!]")
  expect not is_repunctuated("He won (!) the race.", "He won (!)")
}

test "a word's own exclamation mark serves as the period too" {
  expect trim("|We use Yahoo|!, a site.", full_stop) == "“We use Yahoo!”"
}

test "the check warns of a stop that's changed before dots" {
  quotation = "“You took the money"
    + each(". . . . He left.", ".... He left.", " . . . . He left.", ". . . .")
    + "”"
  expect is_repunctuated("You took the money yesterday? He left.", quotation)
  expect trace_of("You took the money yesterday. He left.", quotation).warnings.is_empty()
  expect trace_of(
    "You took the money yesterday? He left.",
    "“You took the money? . . . He left.”",
  ).warnings.is_empty()
}

test "four dots draw the warnings that a period and … do, however they're spaced" {
  source = "You met {each("Jackson", "Acme Inc.", "“Jackson”")}{each("", " today", " Dr. Roe")}{each(stops)} He left."
  last = if source.contains("Acme") { "Acme Inc" } else { "Jackson" }
  for head in ["You met", "You met {last}", "You met ‘{last}’", "You met [him]"] {
    for tail in ["", " He left.", " [She] left."] {
      for (dots, period) in [
        (". . . .", ". …"),
        ("....", ". …"),
        (". ...", ". …"),
        (".\u{a0}.\u{2009}.\n.", ". …"),
        (" . . . .", " . …"),
        (" ....", " . …"),
        (". . . . .", ". . …"),
        (" . . .", " …"),
      ] {
        expect trace_of(source, head + dots + tail).warnings
          == trace_of(source, head + period + tail).warnings
      }
    }
  }
}

test "the source's own four dots draw no warning" {
  source =
    "Did he go{each(". . . .", " . . . .", "....")}{each("? He did.", " or stay?", " Who knew?")}"
  expect not is_repunctuated(source, source)
  expect is_repunctuated("Did he go . . . .? He did.", "Did he go. . . . He did.")
}
