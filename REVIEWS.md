# Reviews

## 2027-01-08, at d1427fd
I called the package from another program, with about 250 requests by hand: shortened words, sentence ends, nested marks, footnotes and the limits that README.md names. These found nothing:
- 400,000 random requests, with shortening on and off. None panicked, each quotation made with it on passed its check, and the two had the same words, punctuation, warnings and refusals.
- 50,000 printed pages, each against its clean text.
- Sources of 200,000 words, which mostly took under a second. The worst was 10 s, to check 10,000 cuts that each add a period, in a source with no stops.

Below, the style is the default unless I say otherwise, and ⏎ is a line break.

### Bugs, worst first
**1. A straight closing quotation mark before a footnote's marker loses the negation warning, and comes out as an opening mark.** Text that's pasted from the web often has this shape.
- From `She never said "It was easy. I took the money."[3]`, keep `I took the money`. It should warn of "never", by NOTES.md's rule 3 and its rule that a sentence takes in a quotation that opens partway through it. Neither `quote` nor `check` warns. The same goes for `."¹` and `."3`. Both warn with no marker, with curly marks or with `drops_footnotes`.
- Keep all of `He called it "safe."[3] She left.` It should give `“He called it ‘safe.’[3] She left.”`, and gives `“He called it ‘safe.‘[3] She left.”`
- From the same source, keep `He called it "safe."` It should give `“He called it ‘safe.’”`, since a cut leaves no pair half open. It gives `“He called it ‘safe.”`

**2. A statement becomes a question, with the next sentence's question mark and no warning.** NOTES.md gives a sentence that's cut short its own stop back, so each of these should end its first sentence with a period.

| Source | Kept | What `quote` gives |
|-|-|-|
| `He took the money from Acme Inc. Who knew? The board did.` | `He took the money` and `The board did` | `“He took the money? . . . The board did.”` |
| `She moved to the U.S. Why did she go? She needed work.` | the first and last sentences, whole | `“She moved to the U.S.? . . . She needed work.”` |
| `So did I. Why did he go?`, with `ending: :full_stop` | `So did I` | `“So did I.?”` |
| `It is safe.¹ Why is that?`, with `ending: :full_stop` | `It is safe.¹` | `“It is safe.¹?”` |

An exclamation mark is borrowed in the same way. Against the first source, `check` passes `He took the money?` with no warning, and warns of changed punctuation for the honest `He took the money.` NOTES.md does say that no sentence ends at an initial or an abbreviation. But README.md's limit names only the reverse harm, and its remedy of listing the abbreviation can't help, since "Inc" is listed.

**3. A plural's apostrophe is taken for the end of a single-quoted phrase whose last word ends in "s".** That loses a warning too.
- From `She never said ‘The workers’ pay is low. The managers are thieves’.`, keep `The managers are thieves`. It should give `“The managers are thieves.”` and warn of "never", as it does with "corrupt" for "thieves". It gives `“The managers are thieves’.”`, and neither `quote` nor `check` warns.
- Keep all of `He said ‘the workers’ rights’ were at stake.`, as a block. It should give `He said “the workers’ rights” were at stake.`, and gives `He said “the workers” rights’ were at stake.`

**4. A year's apostrophe and a later plural's become quotation marks that the source never had.** There's no warning.
- From `In '08 the banks' losses grew.`, keep `the banks' losses grew`. It should give `“the banks' losses grew.”`, and gives `“‘the banks’ losses grew.”`, which puts "the banks" in scare quotes.
- Keep all of it, as a block. It should be unchanged, and is `In “08 the banks” losses grew.`

**5. An inner opening mark is lost if a line happens to wrap before it.** Keep all of `He said “she called it⏎“art” and left” today.` It should give `“He said ‘she called it “art” and left’ today.”`, as it does with a space for the break, since NOTES.md drops only a mark that begins a paragraph. It gives `“He said ‘she called it art’ and left’ today.”`, with no warning.

### For the owner to decide
Each of these could mislead a reader, and draws no warning. README.md or NOTES.md names the gap in these:
- **A negation is missed** in keeping `Smoke` from `You shall not: • Keep pets. • Smoke.`, or `Mail is safe` from `I do not think Yahoo! Mail is safe.`, and in cutting a "nоt" that has a Cyrillic "о".
- **`check` warns only for the tightest fit.** `It is ... safe` passes against `It is not safe. It is safe here.`, with only `is_ambiguous` to show for it.
- **A bracket at an end can say anything.** `We won. [He agreed.]` passes against `We won. He did not agree.`
- **A bracket in a word can reverse it.** `It is []safe.` passes against `It is unsafe.` The trace does list a substitution.
- **A power is taken for a footnote.** With `drops_footnotes`, keeping `It holds 40 metres³` gives `“It holds 40 metres”`, with no note.
- **Some ranges and words can be halved:** `“It cost $3m”` from `It cost $3m–$5m.`, and `“safe to go.”` from `It is un- safe to go.`
- **A question becomes a statement:** `“Did he read.”` from `Did he read art. 5?`, with `ending: :full_stop`.
- **Either spelling of a broken word passes,** as `They resign today.` does against `They re-⏎sign today.`

Neither names these:
- **A bracket in a word also stands for digits and signs,** though NOTES.md says "letters". `check` passes `$1[]` for `$1,000,000`, and `[]5%` for `-5%`. Shortening 1000 → 100 writes `100[]`, as the ticket's rule asks.
- **A quotation that opens its sentence isn't tied to the rest.** Keeping `I took the money` from `"I took the money. It was easy," is something she never said.` misses the "never".
- **A number with a space between its thousands can be halved,** even if that's a narrow no-break space: `“It killed 10”` from `It killed 10 000 people.`
- **`check` overlooks quotation marks,** though README.md says that it warns where the punctuation differs. `He called it safe today.` passes against `He called it "safe" today.`

## 2027-01-08, at b7ef75b
The code is the same as in the review above, so I looked elsewhere. I called the package from another program, with about 260 requests by hand: other people's dishonest quotations, abbreviations, measurements, apostrophes and speeches of several paragraphs. These found nothing:
- 900,000 calls on random hostile text, of which none panicked: 300,000 to `check` with damaged quotations, 200,000 to `spans_of`, and 400,000 to `quote` with random styles and word lists.
- 60,000 checks of repetitive text, with each trace's width and `is_ambiguous` against a search of every placement.
- 19 kinds of row, such as dashes, markers and broken words, each repeated 200,000 times. No call took a second.

Below, the style is the default unless I say otherwise.

### Bugs, worst first
**1. An abbreviation after a hyphen ends the sentence, even if it's listed, and the negation warning is lost.** News writing often has this shape.
- From `I do not think then-Sen. Obama lied.`, keep `Obama lied`. It should warn of "not", by SPEC.md and NOTES.md's rule 3, as it does with plain `Sen.` Neither `quote` nor `check` warns. The same goes for `then-Rep.`, `ex-Gov.` and `Lt-Col.`
- From `Nobody in Minneapolis-St. Paul says the bridge is safe.`, keep `the bridge is safe`. Neither warns of "Nobody". Both do with an en dash for the hyphen.
- From `You paid then-Sen. Obama?`, keep `You paid`, with `ending: :full_stop`. It should give `“You paid?”`, and gives `“You paid.”`

NOTES.md does say that the rule for short capitalized words doesn't cover "Co-op". But README.md admits to a miss only for an unlisted abbreviation, and "sen", "rep", "gov" and "col" are all in the default list. Listing the whole of "then-Sen" does help.

**2. Inches become feet.** Keep all of `The crack was 2½" wide.` It should give `“The crack was 2½" wide.”`, as it does for `2.5"`, and gives `“The crack was 2½’ wide.”` With `marks: :straight` it's `2½'`. Neither `quote` nor `check` warns.
- Keeping all of `The crack was 2½".` loses the unit, and gives `“The crack was 2½.”`

**3. `check` doesn't warn of a question that's made a statement before an ellipsis of dots,** which is the default style's own form. Check `You took the money. . . . He left.` against `You took the money yesterday? He left.` It should warn of `changed_punctuation`, which README.md promises when "a stop is changed at a cut". It passes with no warning, and so do `money.... He` and `money. ... He`. It does warn of `money. … He` and `money. […] He`.

**4. An apostrophe at the end of a word closes a single-quoted speech, unless it follows a lowercase "s" or "in".** Unlike bug 3 of the review above, this needs no "s" at the end of the speech.
- From `She never said ‘I like rock ’n’ roll. I took the money.’`, keep `I took the money`. It should warn of "never", as it does with "rock and roll". Neither `quote` nor `check` warns. The same goes for a speech that begins `‘The NHS’ plan failed.` or `‘Chavez’ plan failed.`
- Keep all of `He said ‘a cup o’ tea is good’ today.`, as a block. It should give `He said “a cup o’ tea is good” today.`, and gives `He said “a cup o” tea is good’ today.`

**5. No sentence ends at "MPs.", so a bracket can join two with no warning.** That word isn't a listed abbreviation, and isn't written with a dot. Each answer below is right with "peers" for "MPs".

| Source | Request | The right answer | What it does |
|-|-|-|-|
| `He thanked the MPs. Smith was arrested.` | check `He [later] was arrested.`, or make it | a `hidden_omission` warning | no warning |
| `He misled the MPs. Voters agreed.` | keep all, and add "Labour" after `MPs` | `“He misled the MPs [Labour]. Voters agreed.”` | `“He misled the MPs. [Labour] Voters agreed.”` |
| the same | keep the first sentence, with `marks_ends` and `:full_stop` | `“He misled the MPs.”` | `“He misled the MPs. . . . .”` |
| `He misled the MPs.` | keep all, with `:run_on` | `“He misled the MPs”` | `“He misled the MPs.”` |

`:run_on` keeps the period after "TVs", "PhD", "km" and "mph" too.

**6. A speech in straight single marks isn't seen if its first word is "cause".**
- From `She never said 'Cause of death was poison. I took the money.'`, keep `I took the money`. It should warn of "never", as it does with "Manner" for "Cause". Neither `quote` nor `check` warns.
- From `He gave the 'cause of death and time' today.`, keep up to `death`. It should give `“He gave the ‘cause of death’”`, since a cut leaves no pair half open. It gives `“He gave the 'cause of death”`

**7. A speech's further paragraph isn't seen after a lone carriage return or U+2029.** Below, ¶ is either of those. Both answers are right with a line feed.
- From `She never said, “It was easy.¶“I took the money.”`, keep `I took the money`. It should warn of "never". Neither `quote` nor `check` warns.
- Keep all of `She said, “It was easy.¶“I took the money.”` NOTES.md drops the second opening mark, but it gives `“She said, ‘It was easy. ‘I took the money.’”`

**More inputs for bug 2 of the review above,** with no abbreviation or marker in them. Each should end its first sentence with a period.
- From `He took the money. . . . Who knew? The board did.`, keeping `He took the money` and `The board did` gives `“He took the money? . . . The board did.”`
- From `He called it "a fraud." 12 people knew?`, keeping `He called it` with `:full_stop` gives `“He called it?”`

### For the owner to decide
Each of these could mislead a reader, and draws no warning. README.md or NOTES.md names or implies the gap in these:
- **The source's own marker can stand for an omission.** With `drops_footnotes`, `It is safe[3] in small doses.` passes against `It is safe[3] only for adults in small doses.` With the setting off, it draws `hidden_omission`.
- **Only a bare "[sic]" is known to replace nothing.** Against `He is possibly guilty.`, `check` warns of `He is [sic] guilty.`, but not if the bracket is `[sic.]`, `[sic!]`, `[*sic*]`, `[emphasis added]` or `[]`.
- **An earlier editor's words pass as the speaker's,** as `the mayor ... lied` does against `The witness said [the mayor] lied.` Only `quote` warns of a source's brackets.
- **Marks at the very end go, even when everything is kept:** `“He got an A.”` from `He got an A*.`, and `“He met.”` from `He met ____.`
- **A question loses its mark if the cut runs into the next sentence:** `“You took the money . . . you lied.”` from `You took the money yesterday? Then you lied.`

Neither names these:
- **A question that ends in a quoted question becomes a statement:** `“Did he shout. . . . We left.”` from `Did he shout "Who is there?" We left.` Its marks are the same as those of a statement that ends in one.
- **A speech that the source never closes,** as in an excerpt, isn't tied to its sentence. Keeping `I took the money` from `She never said, "It was easy. I took the money.` misses the "never".
- **More numbers and words can be halved.** `5 mg` passes against `The dose was 3·5 mg.`, which has a raised decimal point. `“safe.”` can be cut from an "unsafe" that has a zero-width space after "un".
