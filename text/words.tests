import ./characters { is_word_char }

fn split(text: Str) -> Text { find_words(text).map(word => word.text_in(text)).join("|") }

test "spaces and punctuation divide words" {
  expect split("“Well, (yes)—go... now--please.”") == "Well|yes|go|now|please"
  expect split("") == "" and split(" ?! ") == ""
  expect split("cafe\u{301} не\u{a0}так") == "cafe\u{301}|не|так"
}

test "a word takes in whatever changes its meaning" {
  expect split("can't won’t non-violent U.S. dogs' 'tis") == "can't|won’t|non-violent|U.S|dogs|tis"
  expect split("-3.5% $1,000 .5 -.5 -$2 1/2 9:30, a < b")
    == "-3.5%|$1,000|.5|-.5|-$2|1/2|9:30|a|<|b"
  expect split("5--6 wait...7 a,b and/or") == "5|6|wait|7|a|b|and|or"
}

test "bracketed letters belong to the word that they touch" {
  expect split("[T]he walk[ed] run[] [A]-list") == "[T]he|walk[ed]|run[]|[A]-list"
  expect split("[sic] freedom[1] x[a b] [a][b]") == "sic|freedom|1|x|a|b|a|b"
}

test "a footnote's marker after a period is a word of its own" {
  expect split("free.12 free.¹ free.[a] v1.2") == "free|12|free|¹|free|a|v1.2"
}

test "words are in order, and leave no letter or digit out" (text: Text) {
  var at = 0
  for word in find_words(text) {
    expect at <= word.start < word.end
    expect not text[at..word.start].char_list().any(is_word_char)
    at = word.end
  }

  expect not text[at..].char_list().any(is_word_char)
}

table Fragment | text: Str {
  letter       | "a"
  digit        | "5"
  percent      | "%"
  currency     | "$"
  point        | "."
  caret        | "^"
  hyphen       | "-"
  apostrophe   | "'"
  bracket      | "[b]"
}

test "a word is broken just where removing the line break would join two words" {
  edges = Fragment.all.flat_map(first => Fragment.all.map(second => first.text + second.text))
  dash = each("-", "\u{2011}", "\u{ad}", "–")
  for before in edges {
    for after in edges {
      head = "x {before}{dash}"
      apart = find_words("{head}\n\n{after}")
      joined = find_words("{head}{after}").first_where(word => word.start < head.size < word.end)
      joins_two = joined is some(word)
        and apart.any(other => word.start <= other.start < head.size)
        and (dash != "–" or before.ends_with("5") or before.ends_with("%"))
      broken = find_words("{head}\n{after}").first_where(word => word.start < head.size < word.end)
      expect broken
        == if joins_two { joined.map(word => Span { ..word, end: word.end + 1 }) } else { none }
    }
  }
}
