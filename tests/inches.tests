// A number's inches never become feet.
import quotetrim { Style }
import ./helpers { trim }

test "a mark after a fraction may stand for inches" {
  size = each(`2½"`, `¾"`)
  expect trim("|The crack was {size} wide.|") == "“The crack was {size} wide.”"
  expect trim("|The crack was {size}.|") == "“The crack was {size}.”"
  expect trim(`|He said "it was 2½" today.|`) == "“He said ‘it was 2½’ today.”"
}

test "inches that are typed as two marks keep both" {
  expect trim("|The crack was 2''.|", Style {}) == "“The crack was 2''.”"
}
