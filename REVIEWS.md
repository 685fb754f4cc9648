# Reviews

## 2027-01-08, at d1427fd
I called the package from another program, with about 250 requests by hand: shortened words, sentence ends, nested marks, footnotes and the limits that README.md names. These found nothing:
- 400,000 random requests, with shortening on and off. None panicked, each quotation made with it on passed its check, and the two had the same words, punctuation, warnings and refusals.
- 50,000 printed pages, each against its clean text.
- Sources of 200,000 words, which mostly took under a second. The worst was 10 s, to check 10,000 cuts that each add a period, in a source with no stops.

Below, the style is the default unless I say otherwise, and ⏎ is a line break.

### Bugs, worst first
**1. A straight closing quotation mark before a footnote's marker loses the negation warning, and comes out as an opening mark.** Text that's pasted from the web often has this shape.
- From `She never said "It was easy. I took the money."[3]`, keep `I took the money`. It should warn of "never", by NOTES.md's rule 3 and its rule that a sentence takes in a quotation that opens partway through it. Neither `quote` nor `check` warns. The same goes for `."¹` and `."3`. Both warn with no marker, with curly marks or with `drops_footnotes`.
- Keep all of `He called it "safe."[3] She left.` It should give `“He called it ‘safe.’[3] She left.”`, and gives `“He called it ‘safe.‘[3] She left.”`
- From the same source, keep `He called it "safe."` It should give `“He called it ‘safe.’”`, since a cut leaves no pair half open. It gives `“He called it ‘safe.”`

**2. A statement becomes a question, with the next sentence's question mark and no warning.** NOTES.md gives a sentence that's cut short its own stop back, so each of these should end its first sentence with a period.

| Source | Kept | What `quote` gives |
|-|-|-|
| `He took the money from Acme Inc. Who knew? The board did.` | `He took the money` and `The board did` | `“He took the money? . . . The board did.”` |
| `She moved to the U.S. Why did she go? She needed work.` | the first and last sentences, whole | `“She moved to the U.S.? . . . She needed work.”` |
| `So did I. Why did he go?`, with `ending: :full_stop` | `So did I` | `“So did I.?”` |
| `It is safe.¹ Why is that?`, with `ending: :full_stop` | `It is safe.¹` | `“It is safe.¹?”` |

An exclamation mark is borrowed in the same way. Against the first source, `check` passes `He took the money?` with no warning, and warns of changed punctuation for the honest `He took the money.` NOTES.md does say that no sentence ends at an initial or an abbreviation. But README.md's limit names only the reverse harm, and its remedy of listing the abbreviation can't help, since "Inc" is listed.

**3. A plural's apostrophe is taken for the end of a single-quoted phrase whose last word ends in "s".** That loses a warning too.
- From `She never said ‘The workers’ pay is low. The managers are thieves’.`, keep `The managers are thieves`. It should give `“The managers are thieves.”` and warn of "never", as it does with "corrupt" for "thieves". It gives `“The managers are thieves’.”`, and neither `quote` nor `check` warns.
- Keep all of `He said ‘the workers’ rights’ were at stake.`, as a block. It should give `He said “the workers’ rights” were at stake.`, and gives `He said “the workers” rights’ were at stake.`

**4. A year's apostrophe and a later plural's become quotation marks that the source never had.** There's no warning.
- From `In '08 the banks' losses grew.`, keep `the banks' losses grew`. It should give `“the banks' losses grew.”`, and gives `“‘the banks’ losses grew.”`, which puts "the banks" in scare quotes.
- Keep all of it, as a block. It should be unchanged, and is `In “08 the banks” losses grew.`

**5. An inner opening mark is lost if a line happens to wrap before it.** Keep all of `He said “she called it⏎“art” and left” today.` It should give `“He said ‘she called it “art” and left’ today.”`, as it does with a space for the break, since NOTES.md drops only a mark that begins a paragraph. It gives `“He said ‘she called it art’ and left’ today.”`, with no warning.

### For the owner to decide
Each of these could mislead a reader, and draws no warning. README.md or NOTES.md names the gap in these:
- **A negation is missed** in keeping `Smoke` from `You shall not: • Keep pets. • Smoke.`, or `Mail is safe` from `I do not think Yahoo! Mail is safe.`, and in cutting a "nоt" that has a Cyrillic "о".
- **`check` warns only for the tightest fit.** `It is ... safe` passes against `It is not safe. It is safe here.`, with only `is_ambiguous` to show for it.
- **A bracket at an end can say anything.** `We won. [He agreed.]` passes against `We won. He did not agree.`
- **A bracket in a word can reverse it.** `It is []safe.` passes against `It is unsafe.` The trace does list a substitution.
- **A power is taken for a footnote.** With `drops_footnotes`, keeping `It holds 40 metres³` gives `“It holds 40 metres”`, with no note.
- **Some ranges and words can be halved:** `“It cost $3m”` from `It cost $3m–$5m.`, and `“safe to go.”` from `It is un- safe to go.`
- **A question becomes a statement:** `“Did he read.”` from `Did he read art. 5?`, with `ending: :full_stop`.
- **Either spelling of a broken word passes,** as `They resign today.` does against `They re-⏎sign today.`

Neither names these:
- **A bracket in a word also stands for digits and signs,** though NOTES.md says "letters". `check` passes `$1[]` for `$1,000,000`, and `[]5%` for `-5%`. Shortening 1000 → 100 writes `100[]`, as the ticket's rule asks.
- **A quotation that opens its sentence isn't tied to the rest.** Keeping `I took the money` from `"I took the money. It was easy," is something she never said.` misses the "never".
- **A number with a space between its thousands can be halved,** even if that's a narrow no-break space: `“It killed 10”` from `It killed 10 000 people.`
- **`check` overlooks quotation marks,** though README.md says that it warns where the punctuation differs. `He called it safe today.` passes against `He called it "safe" today.`
