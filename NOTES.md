# Notes

## Rules that must always hold
1. Settled text never changes, even at a cancel. That includes every gap marker, and every utterance that was ended or cancelled.
2. Feeding the latest piece again changes nothing, even after an end or a cancel.
3. Pieces are only joined where they overlap by the minimum length and agreement, and never across a gap, an end or a cancel. If such an overlap exists, the best one is used, so its words aren't repeated.
4. Otherwise, unless it starts an utterance or redrafts its first guesses, the whole piece follows a gap marker, and no word is lost from it or from the text before it.
5. Case and punctuation don't affect whether two words agree.
6. Where the text is still open, the newer wording wins, except as rules 7 and 8 say.
7. At a join, a word's own ending at the start of the piece never replaces that word. Nor is the ending of the last settled word, or a row of its parts, ever added after it.
8. A word never loses its opening punctuation only because a piece starts after it. Nothing has scrolled off at a redraft, so there the piece's own punctuation wins.
9. The text between gaps and separators splits back into the words that were kept, so a join never runs two together.
10. A join leaves out no punctuation as shared that the text doesn't already have there.
11. Beyond what a cancel removes, and what a join may change without drafts, only drafts are ever dropped, and never at a gap or an end. A join only drops them if there's no overlap with them, and then as few as will do. A settled word is never a draft.
12. No separator is ever written at the text's start, or straight after another separator.
13. Text that's only cut at a piece's edges, and is joined where it really overlaps, loses no word or sign to a rule for revisions.
14. A feed's time doesn't grow with the text so far.

## Other rules
- A repeat of the latest piece adds nothing, even if it's shorter than the minimum overlap. It brings its case and punctuation to every open word, except where README.md keeps the earlier ones. So "No." and then "No!" give "No!".
- A gap marker stays when the guesses after it are redrafted.
- A word that was kept whole at a cut is open, so it can be a draft.
- If the whole tail was taken back before an end, the space after the last settled word stays before the separator.
- What a cancel leaves of an utterance stays just as it settled, with its last space or gap marker, and a separator comes between it and the next. But if it already ends with the separator's text, such as a piece's own line feed, that serves.
- An overlap's agreeing words are the words of its longer side, less one for each word that's replaced, added or removed. Its length is that number, and its agreement is their share of the longer side.
- The best overlap has the highest agreeing words ÷ (edits + 1), to a thousandth. A tie goes to one within the tail, and then to the longer.
- Words agree whole or not at all, and accents count. A word that's cut off at a piece's end counts as newer wording.
- "I", "i", "İ" and "ı" all agree, since Turkish pairs them differently from other languages. So "kır" agrees with "kir".
- Unless README.md's rules for broken-up or removed words fit, a piece's first word replaces the first word of the text's side of the overlap, or is added if that takes fewer edits. It also replaces any words that are removed straight after that one, so it can be a cut of them. If it's the ending of several, the last stays open and the others settle.
- But a first word that's the ending of the last settled word counts as added on a tie too, and is left out with its punctuation. It's kept if it takes fewer edits to replace an open word, so after a settled "this", "is" can still correct "was".
- Accents at the very start of a piece have lost their letter, so they aren't compared when telling whether its first word is an ending.
- Such an accent may be all that's left of a word in a script without spaces, so a number straight after it takes its sign as it would there.
- When telling whether a word's newer opening punctuation is only the ending of the earlier, any run of whitespace matches any other. If that's their only difference, the newer wins.
- The sign that replaces a lone one is the next word's opening punctuation, and stays open. It can be corrected again, even by a piece that scrolls back, and it goes if that word is corrected without it. It isn't written if the text already ends with it, so "- $ 5" and then "- 5" give "- 5".
- If a piece's first words could break up any of several open words, they replace the last of them, and the others settle.
- If several rows of a piece could stand for the last settled word, the first does. A row has to start within the overlap, and is left out whole even if the overlap ends inside it, as it does when no open word is left.
- Spaces and punctuation separate words, except an apostrophe or a period inside a word, and a comma between digits of any script. So "well-known" agrees with "well known", but "e-mail" doesn't with "email", even where that closes it up.
- An apostrophe may be typed as ', ’, ‘, ´, ＇ or a backtick. "ʼ" (U+02BC) is a letter.
- Symbols such as `>`, `+` and `$` count as punctuation. A run of pictures, such as emoji or `♪`, is one word.
- Punctuation that carries a combining mark, as a keycap's `#` does, is part of a word. A space never is.
- In Chinese, Japanese, Thai, Lao, Khmer and Burmese, each character is a word, along with its marks and any letters that are stacked under it.
- A piece with no words changes nothing, and leaves no gap.
- Whitespace inside a piece is kept, and whitespace around it is dropped.
- Punctuation that both sides of a join share is written once, even if they wrap it differently. A space still has to match a space.
- A space is added at a join only if two words would otherwise read as one. So when "5" corrects the "five" of "2020,five", the text has "2020, 5".
