# Notes

## Rules that must always hold
1. My quotation has all the words that I chose and no others, and each one outside brackets is in my source, in the same order. The only exceptions are the markers that my style drops, and their note.
2. Wherever words are left out inside my quotation, the reader sees a mark. Nothing but a footnote's marker ever goes from between two quoted words without an ellipsis or a bracket, and then the note tells the reader.
3. If I cut a listed negation from a sentence and keep any of that sentence, I'm warned, however it's typeset, and even with a list's numbers, an aside's dashes, or abbreviations such as "Fed." or "et al.", between the two. Limits: [missed negations](README.md#missed-negations).
4. The check passes a quotation just when its words outside brackets are the source's, in order, and it keeps rule 2. So it passes every quotation that the package makes, in the same style.
5. Dropping footnotes gives me the quotation and the warnings that the source would give without its markers. The check then takes a quotation of the source with all its markers, or with none and any note that's due. Limits: [misread footnote markers](README.md#misread-footnote-markers).
6. A range, a power or a word that's broken across lines is kept or cut whole, in any quotation that I make or check, and no bracket in a word splits a number. Limits: [split words and numbers](README.md#split-words-and-numbers) and [misread line breaks](README.md#misread-line-breaks).
7. A number's inches never turn into feet. Limits: [misread quotation marks](README.md#misread-quotation-marks) and [what `check` overlooks](README.md#what-check-overlooks).
8. I'm warned whenever a hyphen goes from a broken word on a guess, or my statement gets a question mark or an exclamation mark from what may be another sentence. Limits: [wrong stops](README.md#wrong-stops).
9. Every span that I give or get refers to my original source.
10. Shortening a substitution only moves brackets. Taking them out leaves the word that I asked for, apart from a capital that it was given, and no punctuation, refusal or warning of `quote`'s depends on the setting.

## Other rules
### Words and numbers
- A word is kept or cut whole. It includes its inner apostrophes and hyphens, and its signs and symbols, as in "can't", "non-violent", "-3.5%" and "6′".
- Words match whatever the shapes of their apostrophes, hyphens and minus signs, as in "can´t", their invisible joiners or the encoding of their accents. A change of case with no brackets is a fault, even in the first word.
- An amount is a number such as "5", ".5", "½" or "∞", perhaps after a currency such as "€" or "US$". A hyphen or an en dash directly before one is its minus sign, as in "-€5" and "–5". A hyphen after a letter, as in "COVID-19", is none, and nor is an en dash that follows a word.
- A digit in a list's number, a range or a power may be of any script.
- One bracketed first letter can only change case, so "[s]he" doesn't quote "he". Other brackets in a word, as in "walk[ed]", stand for any characters but a part of a number, a range or a power, so "3[]" doesn't quote "3-5". There a number also takes in a leading point, a fraction such as "½", and a currency after its minus sign, as in "-$5". Digits in superscript are a number of their own.

### Requests and substitutions
- Each span has to hold a word. Substitutions can't overlap, cover words that aren't kept, swallow one mark of a pair, or have square brackets of their own.
- To be made, a quotation needs at least one kept word outside brackets. A shortened word is enough to pass the check, but not for that.
- A substitution takes an abbreviation's dot if its span covers that dot. So to replace a "U.S." that ends a sentence, leave the last dot out of the span.
- A substitution's word is compared with the source's as words are matched, so "O’Neil" and "O'Neils" share six characters. What they share is written as the substitution has it, and white space around its text doesn't count.

### Cuts
- At a cut, commas and dashes go, while a semicolon, a colon or a comma between a kept word and speech stays. A sentence that's cut short gets its stop back, in place of those, if a new sentence follows.
- After a cut, a word or a substitution that follows a finished sentence gets a capital. A word is lowered only at the start of a quotation, at the style's request, which can't tell a name from any other first word. "I", "NASA" and "iPhone" are never changed.
- A cut leaves no pair of quotation marks, parentheses, brackets or braces half open, and a pair around the whole quotation is dropped. Limits: [misread quotation marks](README.md#misread-quotation-marks).
- A space is added where a change would otherwise run two words together.

### Quotation marks and inches
- The quotation mark that begins each further paragraph of a speech is dropped.
- A straight quotation mark or a ’ closes its speech if it has no space before it and a footnote's marker after it, in any style. That includes markers such as "[a]" and "ᵃ", but not a plain number after a colon, a slash or a dash. If no speech is open, a straight one opens instead, unless it follows a stop.
- A single mark never joins a number in superscript to a word, so "‘safe’¹" has the words of "“safe”¹".
- A straight inch mark closes a curly speech only if no other mark does. Inches that are typed as two single marks or primes keep both.

### Sentences and stops
- A sentence ends only at a stop, a space and a letter that isn't lowercase. It doesn't end at an initial, an abbreviation, an ellipsis or a bare paragraph break. The marks in "[?]", "(!)", "et al.,", "Yahoo!'s" and "/?q=1" aren't stops, and nor is the dot of "Co.?".
- For the negation warning, a sentence also goes on past ?” or !”, and takes in any quotation or aside that opens partway through it. That includes one that opens just after "Co." or "Smith."
- A period after a hyphenated word's capitalized last part is read as if that part stood alone, even if the hyphen ends a line. Otherwise README.md's rule for periods looks at the whole word, so it doesn't cover "O'Neil", "Co-op", "Cal.App" or "$12". A letter with its accents counts as one. Nothing may come between the word and the period, so "(Smith)." ends a sentence.
- In README.md's rule for a doubtful stop, opening marks, dashes and bullets may also come between the period and the capital, and a letter with no case counts as a capital. A marker there is known by its shape alone, so "Inc.12" and "Inc.[a]" have one. A speech is any pair of quotation marks or guillemets.
- A word's own period may be an abbreviation's, or the first of four dots. It ends the sentence even where the next word is kept too, if a space follows the doubtful mark, and it's put back if a substitution took it.
- A `guessed_stop` warning's span is the doubtful mark and the word before it. Where the source's sentence surely ends first, `check` warns of changed punctuation instead, even if the quotation has that period before the mark.

### Negations
- A negation counts with a footnote's marker on it, as in "not¹", "not12" or "notᵃ", in any Unicode typeface, and when it's interrupted by brackets or invisible characters, as in "did[n't]". Replacing one draws the warning even if the new text is negative too.
- If a listed phrase runs past what may be the end of a sentence, as "no way" does in "No! — Way", a shorter entry before that stop gets its own warning.

### Checking
- At either end of a quotation, or beside an ellipsis, the check reports a bracket as an insertion. So if such a bracket is all that's left of a sentence, only `quote` can warn of that sentence's negations. Limits: [what `check` overlooks](README.md#what-check-overlooks).
- An ellipsis that omits nothing is no fault, since it may be the source's.
- Four dots or more are a period and an ellipsis however they're spaced. The first may be an abbreviation's, and they're no change where the source has four too.

### Line breaks
- The line break in a broken word is a line feed, a carriage return or the two together. The "and" or "or" that stops a hyphen from breaking a word may be in any case, but has to be a whole word, so "rock-⏎and-roll" is broken.
- A broken word's spelling is looked up as a whole word. If it has several breaks, it takes the spelling with the most hyphens that fits, or else loses them all with one warning.
- A word that's broken in a substitution's own text is joined up, and keeps a visible hyphen.
- A dash or a slash at a line's end still follows its word directly after the word's own dot or apostrophe, as in "U.S.—⏎no". Spaces and tabs around the break go with it. The space stays if the next word would gain or lose a minus sign.

### Footnotes
- A marker's comma may have spaces after it, and its comma or dash may end a line. A ligature counts as its letters before a marker, and a straight quotation mark closes if it directly follows a word or closing punctuation.
- A note is also due for a marker that goes from inside a quoted word, as in "court¹-ordered". An ellipsis or a bracket between two words that are neighbors in the source doesn't stand in for the note. White space may follow the note, and a period after it is no part of the quotation.
- When footnotes are dropped, a span that holds only a marker has no words, and a phrase's own markers are passed over too.
