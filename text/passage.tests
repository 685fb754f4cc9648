fn split(text: Str) -> Text {
  passage = Passage(text, ["Capt"])
  passage.sentences().map(sentence => passage.span(sentence).text_in(text)).join("|")
}

test "a stop, a space and a capital begin a sentence" {
  expect split("I came. Did I see? “Certainly. [W]e won.” So be it!")
    == "I came|Did I see|Certainly|[W]e won|So be it"
  expect split("") == "" and split("One") == "One"
}

test "a doubtful break is no break" {
  text = each(
    "I did not see Capt. J. Smith of the U.S. Army",
    "It is not approx. five, or No. 5",
    "I never... Well",
    "I do not\n\nLove thee",
    "“Guilty!” Smith never said",
    "He never said “Go home. Stay there” to me",
    "It is not (see Smith. Also Jones) true",
  )

  passage = Passage(text, ["Capt"])
  expect passage.sentences() == [Run { first: 0, end: passage.words.size }]
}

test "the gaps and the words add up to the text" (text: Text) {
  passage = Passage(text, [])
  var rebuilt = ""
  for index in 0..=passage.words.size {
    for mark in passage.gap(index) { rebuilt.push_char(mark.char) }
    if index < passage.words.size { rebuilt.add(passage.word(index)) }
  }

  expect rebuilt == text
}

test "a period that directly follows a short capitalized word, al or rel is no break" {
  word = each(
    "Fed",
    "Miller",
    "NASA",
    "McCoy",
    "Müller",
    "Mu\u{308}ller",
    "Adébọ\u{301}",
    "Ca\u{ad}lif",
    "ǅep",
    "al",
    "rel",
  )
  after = each(" ", "\n\n", "” ", ") ", " (", " “")
  expect not split("See {word}.{after}Then go").has('|')
}

test "any other word or stop still ends a sentence" {
  word = each(
    "Jackson",
    "art",
    "all",
    "eBay",
    "B52",
    "O'Neil",
    "OʼNeil",
    "Co-op",
    "AT&T",
    "Cal.App",
    "東京",
  )
  expect split("See {word}. Then go") == "See {word}|Then go"

  stop = each("?", "!", ".?", "?.", "..", " .", ").", "”.", ".).")
  expect split("See Fed{stop} Then go") == "See Fed|Then go"
}

test "an aside that opens after a short name is all part of its sentence" {
  expect split("Not Acme Co. (See it. Then go) but us. So")
    == "Not Acme Co. (See it. Then go) but us|So"
}

test "a period that directly follows a list's number is no break" {
  number = each("0", "2", "07", "99", "4.2", "10.11.12", "٢", "１２", "ii", "xiv", "xxxviii")
  after = each(" ", "\t", "\n\n", ") ", " (", " “")
  expect not split("See {number}.{after}Then go").has('|')
}

test "any other number or stop still ends a sentence" {
  number =
    each("120", "4.120", "120.4", ".5", "-5", "$12", "12%", "1,2", "9:30", "3-5", "2a", "½", "xli")
  expect split("See {number}. Then go") == "See {number}|Then go"

  stop = each("?", "!", " .", ").", "”.")
  expect split("See 12{stop} Then go") == "See 12|Then go"
}

test "a ? or a ! is no break if there's a dash anywhere between it and the next word" {
  stop = each("?", "!", "?!", ".?", "?)")
  dash =
    each("", " ", "\n") + each("—", "–", "-", "--", "\u{2010}", "\u{2011}") + each("", " ", " “")
  expect not split("See why{stop}{dash}Then go").has('|')
}

test "a dash doesn't carry on a sentence that ends in any other way" {
  ending = each(". — ", "?. — ", " — ? ", "? —! ", "? * ")
  expect split("See it{ending}Then go") == "See it|Then go"
}
