// A line that ends in a dash or a slash leaves no space that the author didn't write.
import quotetrim { Style, span_of }
import ./helpers { trim }

test "a dash or a slash at a line's end gains no space" {
  expect trim("|He said—\nno.|") == "“He said—no.”"
  expect trim("|and/\nor|") == "“and/or”"
  expect trim("|London–\nParis|") == "“London–Paris”"
}

test "a phrase is found across such a break" {
  source = "He said—\nno."
  expect span_of(source, each("said—no", "said— no")).text_in(source) == "said—\nno"
}

test "a spaced dash, two numbers and a block keep their white space" {
  expect trim("|He said —\nno.|") == "“He said — no.”"
  expect trim("|Take 1/\n2 cup.|") == "“Take 1/ 2 cup.”"
  expect trim("|He said—\nno.|", Style { is_block: true }) == "He said—\nno."
}
