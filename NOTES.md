# Notes

## Open questions
- SPEC.md doesn't say who lists the negations. The house style does, and its default list is English.
- Someone else's quotation may fit its source in several places, and only some of those may cut a negation. The check reports on the tightest fit, and says whether there are others. Should it warn about all of them?

## Rules that must always hold
1. Every word outside brackets is in my source, in the same order.
2. Wherever words are left out inside my quotation, the reader sees a mark.
3. If I cut a listed negation from a sentence and keep any of that sentence, I'm warned.
4. Every quotation that the package makes passes its own check.
5. The check passes a quotation that keeps rules 1 and 2, and no other.
6. My quotation has all the words that I chose, and no others.
