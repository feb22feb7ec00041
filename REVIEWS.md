# Reviews

## 2027-01-08, at 4c4ed3c
Tried through a caller that isn't committed:
- Two licenses, a README and source code, as character tickers, word captions, 24-line screens and a ticker that scrolls both ways. They came back exactly, except for marked gaps where the window was mostly punctuation.
- 3,000 streams of many scripts, emoji, marks and signs, cut at any character, with and without drafts. All came back exactly.
- Revisions near a piece's start, and repeats, ends and cancels with odd separators and markers.
- A million words (3.5 s), pieces of 20,000 equal words (2.6 s), 20 drafts on two pieces of 20,000 (41 s), and runs of 100,000 dashes, flags or accents. Nothing panicked.

### Bugs
All use the default options, and are reported as ordinary joins, with no marker. Each is allowed by the claims and by the ranking and tie rules in NOTES.md and README.md, so mending it may mean changing one of those rules.

**1. Opening up a piece's first word deletes the word before it.**
- Input: "Please do not email the report to the whole office", then "e-mail the report to the whole office today".
- Right: "Please do not e-mail the report to the whole office today", or both pieces with a gap, as README.md warns. The piece starts after "not", and only adds a hyphen. SPEC.md says that punctuation is ignored.
- Got: "Please do e-mail the report to the whole office today". The "not" is lost.
- The word before is also lost when "10.30" becomes "10:30", "U.S." becomes "U. S.", or "cannot" becomes "can not".
- Or part of the word itself is lost. "We got the email from the bank late last night" and "e-mail from the bank late last night too" give "We got the mail from the bank late last night too".

**2. Removing two words just after a piece's first word doubles that word, and keeps one of them.**
- Input: "We paid twenty five dollars for the two tickets to the show last week", then "paid $25 for the two tickets to the show last week too".
- Right: "We paid $25 for the two tickets to the show last week too". The overlap from "paid" meets both minimums, and SPEC.md promises no repeats and that newer wording wins.
- Got: "We paid twenty paid $25 for the two tickets to the show last week too", with "We paid twenty " settled.
- Likewise, "I um uh think we should all go home" and "I think we should all go home now" give "I um I think we should all go home now", even with 3 drafts. "the U. S. A. is a big place for us all" and "the USA is a big place for us all now" give "the U. the USA is a big place for us all now".

**3. Opening up the last settled word adds its second half as a new word.**
- Input: "She said I cannot come to the party this weekend", "come to the party this weekend at all", then "I can not come to the party this weekend at all".
- Right: "She said I cannot come to the party this weekend at all". NOTES.md says that corrections to settled text are ignored, and its rule 11 that the ending of the last settled word is never added after it as a new word.
- Got: "She said I cannot not come to the party this weekend at all". A settled "an email" that's revised to "an e-mail" gives "an email mail".

### For the owner to decide
These follow from limits that the project names, or from its stated rules, but could hurt a user. Each was seen. ⏎ is a line feed.

1. **A real remark after a cancel is lost.** "no", a cancel and "No." leave nothing, though the ticket says that the next piece isn't compared with cancelled words. This is an open question in NOTES.md.
2. **A cancel can leave noise.** "the", "uh huh", a cancel and "Good morning" give "the [...] ⏎Good morning", though the ticket removes the utterance's words with or without drafts. This is the other open question.
3. **A different number can count as a repeat.** "1.5", an end and "15" give "1.5". "-5", an end and "5" give "-5".
4. **A similar line replaces the one before.** "job 1 finished with status ok" and "job 2 finished with status ok" leave only job 2.
5. **A screen's fixed heading replaces a word.** "Chat⏎Ann: do not⏎send the file to Bob before noon" and "Chat⏎send the file to Bob before noon⏎Bob: ok" turn "Ann: do not⏎" into "Ann: do Chat⏎".
6. **Speech that repeats a phrase can be doubled.** With 3 drafts, "we will fight and we will" and "we will fight and he wins today" give "we will fight and we will fight and he wins today". The test that rebuilds live speech uses distinct words.
7. **A piece that stops early loses words with no marker.** "one two three four five six seven eight" and "one two three four five six" lose "seven eight". If it stops inside the last settled word, it leaves a scrap: "we will all meet at the gate of the old station at two", "at two" and "we will all meet at the gate of the old sta" end with "old station sta".
8. **A first word's correction can be taken for a cut.** "and she went back home" and "he went back home early" keep "she".
9. **An end can leave a blank line.** "we will all meet at the station⏎uh huh", "uh huh", "we will all meet at the station", an end and "Next" give "…station⏎⏎Next". The first line feed is the piece's own. A cancel in the end's place leaves just one.
