import ./words { find_words }

// Replaces each mark by a sign for its role: < and > for a pair, ^ for part of a word, S for a
// stop, E for an ellipsis and R for a mark that reopens.
fn roles(text: Str) -> Text {
  var shown = "", at = 0
  for mark in find_marks(text, find_words(text), ["Prof."]) {
    shown.add(text[at..mark.at])
    at = mark.end()
    shown.push_char(match mark.role {
      :opens(_) if mark.opens_pair() => '<'
      :closes(_) if mark.closes_pair() => '>'
      :prefix | :suffix => '^'
      :stop => 'S'
      :ellipsis(_) => 'E'
      :reopens => 'R'
      else => mark.char
    })
  }

  shown + text[at..]
}

test "quotation marks pair up, whatever their shape" {
  expect roles(`He said "a 'b' (c)" and “d ‘e’” [f] „g“`)
    == "He said <a <b> <c>> and <d <e>> <f> <g>"
  expect roles(`"'Go,'" he said—"wait—" and left`) == "<<Go,>> he said—<wait—> and left"
  expect roles("“One.\n\n“Two.”") == "<OneS\n\nRTwoS>"
  expect roles(`a " b " c`) == "a < b > c"
  expect roles("1) a [0, 1") == "1) a [0, 1"
}

test "apostrophes and inches aren't quotation marks" {
  expect roles("'Tis the dogs' day, in the '90s") == "^Tis the dogs^ day, in the ^90s"
  expect roles("‘the dogs’ bowl’ and ‘cats’ and owls’") == "<the dogs^ bowl> and <cats> and owls^"
  expect roles(`a 5" nail, "a 2" pin", "in 1984"`) == "a 5^ nail, <a 2^ pin>, <in 1984>"
}

test "a dot may be a stop, part of an ellipsis or part of an abbreviation" {
  expect roles("Prof. J. Doe met Sgt. Roe at the BBC. Why?")
    == "Prof^ J^ Doe met Sgt^ Roe at the BBCS WhyS"
  expect roles("The U.S. waits... and . . . waits…") == "The U.S^ waitsEEE and E E E waitsE"
}
