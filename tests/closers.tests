// A quotation mark before a footnote's marker closes its speech, whatever the shape of either.
import quotetrim { Style }
import ./helpers { trim, warned }

fn any_marks() -> (Str, Str) { each((`"`, `"`), ("'", "'"), ("‘", "’")) }

test "a negation draws a warning from inside a speech that has a marker" {
  (open, close) = any_marks()
  marked = "She never said {open}It was easy. |I took the money|.{close}{each("[3]", "¹", "3")}"
  expect trim(marked) == "“I took the money.”"
  expect warned(marked) == ["cut_negation never"]
}

test "the mark before a marker comes out as a closing one" {
  expect trim(`|He called it "safe."¹ She left.|`) == "“He called it ‘safe.’¹ She left.”"
  expect trim(`|He called it "safe."[3]|`) == "“He called it ‘safe.’[3]”"
  expect trim(`|He called it "safe."|¹ She left.`) == "“He called it ‘safe.’”"
  expect trim("|He called it ‘safe’¹ today.|", Style { is_block: true })
    == "He called it “safe”¹ today."
}

test "a speech can still begin with a number or a bracket" {
  (open, close) = any_marks()
  (lead, first) = (each(":", ",", "—", " ", ". "), each("3", "[3]", "[t]he", "[the]", "1,000"))
  expect trim("|He said{lead}{open}{first} men left.{close}|")
    == "“He said{lead}‘{first} men left.’”"
}

test "a year's apostrophe still closes nothing" {
  years = each("’95", "1990–’95", "(’95)", "the mid-’90s")
  expect trim("|He said ‘in {years} we won’ today.|", Style { is_block: true })
    == "He said “in {years} we won” today."
}
