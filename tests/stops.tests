// A question has to stay one, and a statement can't become one.
import quotetrim { Style }
import ./helpers { trim }

const full_stop = Style { ellipsis: :character, ending: :full_stop }

test "a mark inside a sentence isn't taken for its stop" {
  expect trim("|He paid Smith| [?] ten dollars.") == "“He paid Smith”"
  expect trim("|He lied| to Acme Co.?", full_stop) == "“He lied?”"
  expect trim("|It is there| at example.com/?q=1 today.", full_stop) == "“It is there.”"
}
