// A ligature is the same as its letters.
import quotetrim { Style, check }
import ./helpers { trace_of, trim, warned }

test "a quotation writes a ligature's letters, and can change the first one's case" {
  expect trim("The |ﬁnal oﬀer\nstood|.", Style { opening: :capital }) == "“[F]inal offer stood.”"
  expect trim("|The ﬁnal oﬀer\nstood|.", Style { is_block: true }) == "The final offer\nstood."
}

test "the check matches a ligature in either text" {
  (source, quotation) = each(
    ("The ﬁnal oﬀer\nstood.", "“The final offer”"),
    ("The final offer stood.", "“The ﬁnal oﬀer”"),
  )

  found = trace_of(source, quotation)
  expect found.changes.is_empty() and found.warnings.is_empty()
}

test "each ligature stands for its own letters, and for no others" {
  ligatures = "ﬀﬁﬂﬃﬄﬅﬆ".char_list()
  letters = ["ff", "fi", "fl", "ffi", "ffl", "st", "st"]
  (one, other) = (each(0..7), each(0..7))
  expect trim("|a{ligatures[one]}\u{301}|") == "“a{letters[one]}\u{301}”"
  expect (check("a{ligatures[one]}\u{301}", "a{letters[other]}\u{301}") is :faithful(_))
    == (letters[one] == letters[other])
}

test "other joined letters are left as they are" {
  expect trim("|Æsop’s œuvre ĳs ﬓ|") == "“Æsop’s œuvre ĳs ﬓ”"
  expect check("œuvre", "oeuvre") is :unfaithful(_)
}

test "a ligature doesn't hide a listed abbreviation" {
  expect warned("It is not in ﬁg. |Two|.") == ["cut_negation not"]
}

test "a source's bracket stays outside its word's letters" { expect trim("|ﬁt[s]|") == "“fit[s]”" }
