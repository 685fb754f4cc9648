import quotetrim { Style }
import ./helpers { Outcome, outcome, trim }

test "commas and dashes go with the words that were cut" {
  expect trim("|The plan,| an odd one|—failed|") == "“The plan … failed”"
  expect trim("|Well...| it |failed,| sadly") == "“Well … failed”"
}

test "a semicolon, a colon or a comma before speech stays" {
  expect trim("|I came|; I saw; |I won|") == "“I came; … I won”"
  expect trim("|Two things| matter: |bread, salt|") == "“Two things …: bread, salt”"
  expect trim("|I came| late; |I won|", Style {}) == "“I came . . . ; I won”"
  expect trim("|He said|, “Well. |We go|.”") == "“He said, ‘… We go.’”"
}

test "a sentence that's cut short gets its own stop back before the next one" {
  expect trim("|We won| at last. It rained. |They left|.") == "“We won. … They left.”"
  expect trim("|We won| at last. |They left|.", Style {}) == "“We won. . . . They left.”"
  expect trim("|Did we win| at last? |They left|.") == "“Did we win? … They left.”"
  expect trim("|He left| and asked “Why?” |They stayed|") == "“He left. … They stayed”"
  expect trim("|In the U.S|. too. |They left|") == "“In the U.S. … They left”"
}

test "a restored stop goes outside parentheses, and inside quotation marks by the style" {
  british = Style {
    marks: :single,
    periods_inside: false,
    ellipsis: :character,
    ending: :full_stop,
  }

  marked = "|It is “odd”| to me. |We left (at six)| for home."
  expect trim(marked) == "“It is ‘odd.’ … We left (at six)”"
  expect trim(marked, british) == "‘It is “odd”. … We left (at six)’."
  expect trim("|We left|.", british) == "‘We left.’"
  expect trim("|We left (at six)| then. |Bye|") == "“We left (at six). … Bye”"
  expect trim("|Is it “odd”| to you? |Bye|") == "“Is it ‘odd’? … Bye”"
  expect trim("|He asked “is it odd| to you?” |Bye|") == "“He asked ‘is it odd?’ … Bye”"
}

test "so it does in a block" {
  block = Style { is_block: true, ending: :full_stop }
  marked = `|It is "odd"| to me.`
  expect outcome(marked, block) == Outcome { text: "It is “odd.”" }
  expect outcome(marked, Style { ..block, periods_inside: false })
    == Outcome { text: "It is “odd”." }
}

test "the style chooses how a quotation ends" {
  expect trim("|We won| at last.") == "“We won”"
  expect trim("|We won| at last.", Style { ending: :full_stop }) == "“We won.”"
  expect trim("“|Did we| win?” he asked.", Style { ending: :full_stop }) == "“Did we?”"
  expect trim("|We won.|", Style { ending: :run_on }) == "“We won”"
  expect trim("|We won?|", Style { ending: :run_on }) == "“We won?”"
}

test "a style may mark the ends, where they fall inside a sentence" {
  style = Style { marks_ends: true, ending: :full_stop }
  expect trim("So |we won| at last.", style) == "“. . . we won . . . .”"
  expect trim("It rained. |We won|. They left.", style) == "“We won.”"
}

test "marked ends go with the style's ending, ellipsis and opening" {
  marked = "So |we won| at last."
  expect outcome(marked, Style { marks_ends: true, ending: :run_on })
    == Outcome { text: "“. . . we won . . .”" }

  style = Style { marks_ends: true, ending: :full_stop, ellipsis: :bracketed, opening: :capital }
  expect outcome(marked, style) == Outcome { text: "“[…] [W]e won […].”" }
}

test "a word that now begins a sentence gets a bracketed capital" {
  expect trim("|We won|. After that, |they left|.") == "“We won. … [T]hey left.”"
  expect trim("So |élan won|", Style { opening: :capital }) == "“[É]lan won”"
  expect trim("So |e\u{301}lan won|", Style { opening: :capital }) == "“[E\u{301}]lan won”"
  expect trim("So |a dog won|", Style { opening: :capital }) == "“[A] dog won”"
  expect trim("So |iPhones won|", Style { opening: :capital }) == "“iPhones won”"
}

test "only a capital that began a sentence is lowered" {
  style = Style { opening: :lowercase }
  expect trim("|We won|", style) == "“[w]e won”"
  expect trim("He said, “|We won|”", style) == "“[w]e won”"
  expect trim("So |Paris won|", style) == "“Paris won”"
  word = each("I", "I’ve", "NASA", "McCoy", "[W]e", "5")
  expect trim("|{word} won|", style) == "“{word} won”"
}
