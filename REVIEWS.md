# Reviews

## 2027-01-08, at 4c4ed3c
Tried through a caller that isn't committed:
- Two licenses, a README and source code, as character tickers, word captions, 24-line screens and a ticker that scrolls both ways. They came back exactly, except for marked gaps where the window was mostly punctuation.
- 3,000 streams of many scripts, emoji, marks and signs, cut at any character, with and without drafts. All came back exactly.
- Revisions near a piece's start, and repeats, ends and cancels with odd separators and markers.
- A million words (3.5 s), pieces of 20,000 equal words (2.6 s), 20 drafts on two pieces of 20,000 (41 s), and runs of 100,000 dashes, flags or accents. Nothing panicked.

### Bugs
All use the default options, and are reported as ordinary joins, with no marker. Each is allowed by the claims and by the ranking and tie rules in NOTES.md and README.md, so mending it may mean changing one of those rules.

**1. Opening up a piece's first word deletes the word before it.**
- Input: "Please do not email the report to the whole office", then "e-mail the report to the whole office today".
- Right: "Please do not e-mail the report to the whole office today", or both pieces with a gap, as README.md warns. The piece starts after "not", and only adds a hyphen. SPEC.md says that punctuation is ignored.
- Got: "Please do e-mail the report to the whole office today". The "not" is lost.
- The word before is also lost when "10.30" becomes "10:30", "U.S." becomes "U. S.", or "cannot" becomes "can not".
- Or part of the word itself is lost. "We got the email from the bank late last night" and "e-mail from the bank late last night too" give "We got the mail from the bank late last night too".

**2. Removing two words just after a piece's first word doubles that word, and keeps one of them.**
- Input: "We paid twenty five dollars for the two tickets to the show last week", then "paid $25 for the two tickets to the show last week too".
- Right: "We paid $25 for the two tickets to the show last week too". The overlap from "paid" meets both minimums, and SPEC.md promises no repeats and that newer wording wins.
- Got: "We paid twenty paid $25 for the two tickets to the show last week too", with "We paid twenty " settled.
- Likewise, "I um uh think we should all go home" and "I think we should all go home now" give "I um I think we should all go home now", even with 3 drafts. "the U. S. A. is a big place for us all" and "the USA is a big place for us all now" give "the U. the USA is a big place for us all now".

**3. Opening up the last settled word adds its second half as a new word.**
- Input: "She said I cannot come to the party this weekend", "come to the party this weekend at all", then "I can not come to the party this weekend at all".
- Right: "She said I cannot come to the party this weekend at all". NOTES.md says that corrections to settled text are ignored, and its rule 11 that the ending of the last settled word is never added after it as a new word.
- Got: "She said I cannot not come to the party this weekend at all". A settled "an email" that's revised to "an e-mail" gives "an email mail".

### For the owner to decide
These follow from limits that the project names, or from its stated rules, but could hurt a user. Each was seen. ⏎ is a line feed.

1. **A real remark after a cancel is lost.** "no", a cancel and "No." leave nothing, though the ticket says that the next piece isn't compared with cancelled words. This is an open question in NOTES.md.
2. **A cancel can leave noise.** "the", "uh huh", a cancel and "Good morning" give "the [...] ⏎Good morning", though the ticket removes the utterance's words with or without drafts. This is the other open question.
3. **A different number can count as a repeat.** "1.5", an end and "15" give "1.5". "-5", an end and "5" give "-5".
4. **A similar line replaces the one before.** "job 1 finished with status ok" and "job 2 finished with status ok" leave only job 2.
5. **A screen's fixed heading replaces a word.** "Chat⏎Ann: do not⏎send the file to Bob before noon" and "Chat⏎send the file to Bob before noon⏎Bob: ok" turn "Ann: do not⏎" into "Ann: do Chat⏎".
6. **Speech that repeats a phrase can be doubled.** With 3 drafts, "we will fight and we will" and "we will fight and he wins today" give "we will fight and we will fight and he wins today". The test that rebuilds live speech uses distinct words.
7. **A piece that stops early loses words with no marker.** "one two three four five six seven eight" and "one two three four five six" lose "seven eight". If it stops inside the last settled word, it leaves a scrap: "we will all meet at the gate of the old station at two", "at two" and "we will all meet at the gate of the old sta" end with "old station sta".
8. **A first word's correction can be taken for a cut.** "and she went back home" and "he went back home early" keep "she".
9. **An end can leave a blank line.** "we will all meet at the station⏎uh huh", "uh huh", "we will all meet at the station", an end and "Next" give "…station⏎⏎Next". The first line feed is the piece's own. A cancel in the end's place leaves just one.

## 2027-01-08, at 2619da3
The code is the same as in the review above, so its findings stand, and aren't repeated. Tried through a caller that isn't committed:
- Signs that change at a join, in text with and without spaces.
- 40,000 revisions of real prose, of eight kinds and at every place in the overlap. Those past the piece's second word came out right or left a gap, except for about 20 that repeat a phrase nearby.
- Speeches that repeat themselves and Python's manual, as captions with overlaps down to two words, and as tickers. Tickers in 11 other languages too, which scroll both ways.
- Live speech of real prose, growing by words or by letters, with misheard words. With the default minimums, nothing went wrong without a marker.
- 30,000 random streams with control characters, ends, cancels and extreme options. Nothing panicked, and each gap was at a marker.
- A piece of 20,000 words that scrolls back (under 9 s with the two before it), and README.md's examples from another project, which print what they say.

### Bugs
All use the default options, and none leaves a marker. ⏎ is a line feed.

**1. A corrected opening sign is written after the old one, in Chinese text or if a space follows it.**
- Input: "明天的气温是-5度左右" ("tomorrow it's about -5 degrees"), then "+5度左右，请注意".
- Right: "明天的气温是+5度左右，请注意". README.md says that different opening signs win, with this same "-5" and "+5" as its example, and that they may have spaces in them.
- Got: "明天的气温是-+5度左右，请注意", with the "-" settled.
- Likewise, "这本书的价格是$25一本" and "¥25一本，不贵" give "$¥25". "It costs $ 5 a day" and "€ 5 a day now" give "It costs $ € 5 a day now". "Good evening. >> Thank you very much" and "- Thank you very much indeed" give "Good evening. >> - Thank you very much indeed".
- If the number is corrected, it takes the old sign. "明天的气温是-5度左右吧" and "3度左右吧，请注意" give "-3", which neither piece has. In English, the tests expect the sign to go.

**2. In Chinese text, a sign that's added to the first open word is lost if the piece scrolls back.**
- Input: "明天的气温是5度左右", "5度左右，请注意", then "气温是-5度左右，请注意保暖".
- Right: "明天的气温是-5度左右，请注意保暖". The "5" is still open, so the newer wording wins (rule 6 in NOTES.md). It does for "It will be 5 degrees out", "5 degrees out there" and "will be -5 degrees out there today".
- Got: "明天的气温是5度左右，请注意保暖", with no minus.

**3. A cancel leaves a blank line if the cancelled words were indented.** This one is small.
- Input: "hello there⏎  uh huh", "uh huh", a cancel and "Next".
- Right: "Next" on the line after "hello there". The ticket and README.md say that a cancel leaves no blank line, and without the indent it doesn't.
- Got: "hello there⏎  ⏎Next".

### For the owner to decide
These follow from the stated rules, but could hurt a user. Each was seen, and none leaves a marker.

1. **A clause can be lost from captions that were never revised, and that overlap exactly.** "we can not dedicate, we can not" and "we can not consecrate, we can not hallow" give just the second, since the whole of it outranks the exact three words. It happened in 157 of 1,500 runs of four captions from the opening of A Tale of Two Cities, nearly all with overlaps of two or three words. A `min_agreement` of 90 mends this example, but README.md only advises raising it for logs and tables.
2. **A misread first word replaces a good one.** "the quick brown fox jumps over" and "lck brown fox jumps over the dog" give "the lck brown fox…". A screen capture's half-hidden first letter can do that on any frame.
3. **A first word that stands for two replaces only the second.** "I said I do not want to go there" and "don't want to go there at all" give "I said I do don't want to go there at all".
4. **A correction is taken for a cut even if it has a sign that no cut could leave.** "It was 15 degrees out there" and "-5 degrees out there today" keep "15".
5. **Marks that frame each caption get into the text.** "Good evening and welcome to the...", "...welcome to the weather report..." and "...the weather report for today" give "Good evening and ...welcome to ...the weather report for today". "♪ and I will always love you my ♪" and "♪ will always love you my dear ♪" turn the "I" into "♪".
6. **In Thai and Khmer, the default minimum is only two letters.** The unrelated "ขอบคุณมากครับ" and "รับประทานอาหาร" give "ขอบคุณมากครับประทานอาหาร". Of 2,000 random pairs of translated messages, 14 were joined in Thai and 24 in Khmer, against at most 2 in each language that has spaces.
7. **Drafts can hide a real gap.** With 3 drafts, "Please go to the shop and buy" and the unrelated "to the best of my knowledge" give "Please go to the best of my knowledge".
8. **One long utterance is slow if each piece is all of it so far.** With 3 drafts and a piece for each word, 1,000 words take 4 s, 2,000 take 25 s and 4,000 take 224 s. That's the square that README.md gives for each feed, but it also says that a million words of live speech take about 5 s.
