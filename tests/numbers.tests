// A bracket in a word stands for all of a number or for none of it.
import quotetrim { check }

fn passes(source: Str, quotation: Str) -> Bool { check(source, quotation) is :faithful(_) }

test "the check refuses a bracket that stands for a part of a number" {
  expect not passes("It cost $1,000,000 today.", "“It cost $1[] today.”")
  expect not passes("It moved -5% today.", "“It moved []5% today.”")
  expect passes("In 1990s it grew.", "“In 1990[] it grew.”")
}
