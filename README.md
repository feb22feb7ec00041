# stitcher

A Stet package that joins overlapping pieces of text, such as rolling captions or scrolling screen captures, into one text without repeats. It ignores case and punctuation when it looks for an overlap, and lets newer wording win.

Add it to a project with `stet add DIR text/stitcher`, where DIR is this folder.

```stet
import text/stitcher { Stitcher }

fn main() {
  var captions = Stitcher.new()
  _ = captions.feed("Good evening, and welcome to the whether")
  _ = captions.feed("and welcome to the weather report.")
  _ = captions.feed("sunny again by Friday")

  Console.print(captions.settled)    // Good evening, and welcome to the weather report. [...]
  Console.print(captions.tail())     // sunny again by Friday
  Console.print("{captions.gaps}")   // [48]
}
```

| Name | What it is |
|-|-|
| `feed(piece)` | Adds the next piece. It returns `:started`, `:joined(overlap)`, `:redrafted`, `:after_gap`, `:repeated` or `:no_words`. |
| `end_utterance()` | Says that the speaker has finished, which settles the tail. |
| `cancel_utterance()` | Says that the utterance was only noise, which removes the tail. It returns how many words that had. |
| `settled` | The text that will never change. Words settle once a newer piece starts after them, a gap follows them, or their utterance is ended. |
| `tail()` | The open text after that, which the next piece may correct. |
| `text()` | Both together. After the last piece, it's the finished text. |
| `gaps` | The byte offset of each gap marker in `settled`. |

To change the defaults, import `Options` too, and write `Stitcher.new(Options { min_words: 4 })`.

| Option | Default | Meaning |
|-|-|-|
| `min_words` | 2 | How many words of an overlap have to agree. Use 1 for captions that grow from a single word. |
| `min_agreement` | 75 | What percentage of its words have to agree, from 1 to 100. Raise it for logs, tables and speech that repeats itself, where a different line can look like a correction. |
| `gap_marker` | `" [...] "` | What's written where continuity was lost. |
| `separator` | `"\n"` | What's written between one utterance and the next. |
| `draft_words` | 0 | How many of the last open words are guesses that a later piece may drop, from 0 to 20. |

## Live speech
A speech recognizer's newest words are guesses, and it says when an utterance is over, or was only noise. Tell the stitcher all of that, as demo/live.stet does.

```stet
import text/stitcher { Options, Stitcher }

fn main() {
  var speech = Stitcher.new(Options { draft_words: 3 })
  _ = speech.feed("Could")
  _ = speech.feed("Good even")  // This replaces the first guess.
  _ = speech.feed("Good evening.")
  speech.end_utterance()

  _ = speech.feed("uh huh")  // This was only a cough.
  removed = speech.cancel_utterance()
  Console.print("{removed} words removed")  // 2 words removed

  _ = speech.feed("we will meet at the station at tea for tree")
  if speech.feed("meet at the station at two forty three") is :joined(overlap) {
    Console.print("{overlap.dropped} drafts dropped")  // 2 drafts dropped
  }

  speech.end_utterance()

  // Good evening.
  // we will meet at the station at two forty three
  Console.print(speech.settled)
}
```

**Drafts** are the last `draft_words` open words, or all of them if there are fewer. A settled word is never a draft. A piece that has words, and isn't a repeat or the start of an utterance, takes the first of these that fits:

1. It's joined as usual, if an overlap meets the minimums.
2. The last draft is set aside, then the last two, and so on. As soon as an overlap with what's left meets the minimums, those drafts are dropped, and the piece is joined as if they had never been there. `overlap.dropped` says how many there were.
3. An utterance's first guesses are too short to overlap, so the piece replaces the whole tail, and `feed` returns `:redrafted`. That needs drafts to be on, and no word to have settled since the utterance began or since its last gap. The open words that aren't drafts have to be fewer than `min_words`, and the piece has to start with words that agree with them. The tail is then exactly the piece, less the whitespace around it.
4. It follows a gap, and the drafts are kept before the marker.

The limit is that with drafts on, a short remark is taken for a guess and replaced, unless it's ended. So "Yes." and then "No." give "No.".

**An end** works with or without drafts. The tail settles at once, as it's written, drafts included. The next piece that has words and isn't a repeat is `:started`, and neither it nor any later piece is compared with words from before the end. The separator is written just before that piece, already settled, so an end never leaves one at the text's end. It isn't listed in `gaps`. Ending before any words, or ending twice, changes nothing.

A repeat of the latest piece after an end changes nothing, even if it's spelled differently, and the utterance stays ended. The limit is that a remark that arrives whole, twice running, is kept once. So "Yes.", an end and "YES!" give "Yes.".

**A cancel** works with or without drafts too. It removes all of the utterance's open words, with their punctuation, and returns how many there were. The utterance is then over, as after an end. A cancel isn't a gap. A separator that was written before the cancelled utterance stays, and serves for the next, so the text can end with one. If the text is empty, the next has none before it. Cancelling before any words, after an end or after another cancel changes nothing, and returns 0. An end straight after a cancel changes nothing.

A cancel has three limits:
- Settled text never changes, so if some of the utterance has settled, that much stays, with any gap markers, and isn't counted. So "one two", "red green", a cancel and "blue" give "one two [...] ", a separator and "blue". Turn drafts on, so that one short guess replaces another and doesn't settle it.
- A repeat of the cancelled piece changes nothing, as after an end. So "no", a cancel and "No." leave the text empty, even if the second was really said.
- It can leave a blank line, if the cancelled words were indented. So `"hello there\n  uh huh"`, "uh huh", a cancel and "Next" give `"hello there\n  \nNext"`.

## Pieces that start in mid-word
When a piece is joined, and its first word would replace an open word of which it's only the ending, ignoring case and punctuation, the earlier word stays. It stays as it was written, with its own punctuation and the space after it, and it's still open. The rest of the piece wins as usual. So "the quick brown fox jumps" and then "ick brown fox jumps over" give "the quick brown fox jumps over". That holds even if what's left of the word agrees with the one before it, as when "look at that big red bus" scrolls on to "at big red bus go".

The limit is that a real correction of that shape, such as "she" to "he" as a piece's first word, is taken for a cut.

A piece may also scroll back into the last settled word. When it's joined, and its first word would be written as a new word straight after that one, of which it's only the ending, it's left out. So "the quick brown fox", "brown fox jumps" and "ick brown fox jumps over" give "the quick brown fox jumps over". This never looks across a gap, an end or a cancel. The limit is that an "is" that was really added after a settled "this" is dropped too.

A cut word doesn't agree with the whole one, so the overlap has to meet the minimums in spite of it. If it doesn't, the piece follows a gap or is a redraft, exactly as it was given. By default, an overlap with a cut word at each end needs eight words, so lower `min_agreement` for a narrow box.

## Signs that scroll off
A word's opening signs are the punctuation, with any spaces in it, that it was written with before its first letter. When a piece's first word agrees with the open word that it replaces, and its opening signs are missing or are only the ending of that word's, the earlier ones stay. So "It was -5 degrees out" and then "5 degrees out there" give "It was -5 degrees out there". The word's case and closing punctuation are still the newer piece's. This holds for a repeat as for a join, and through any number of pieces.

Different opening signs win, as "+5" would there, and any later word of a piece can lose its signs. The limit is that a real correction that only removes a first word's opening signs is taken for a cut.

## Signs that are corrected
Here a sign is a run of `+`, `-`, `−`, `±`, `>` or currency symbols.

After a word in a script without spaces, a sign that touches a digit is that number's opening sign, just as after a space. So "明天的气温是-5度左右吧" and then "+5度左右吧，请注意" give "明天的气温是+5度左右吧，请注意". While the number is open, a piece that scrolls back can also add, change or remove its sign.

A sign may also stand alone between spaces, just before the open word that a piece's first word replaces. If all that the piece has before that word is a different sign and whitespace, the newer sign replaces it. So "It costs $ 5 a day" and then "€ 5 a day now" give "It costs € 5 a day now". A sign's own ending, as ">" is of ">>", isn't different, and other punctuation stays.

The limit is that a lone sign that isn't replaced settles with the word before it. A correction after that is written after it, as in "$ € 5".

## Words that are closed up
When a piece is joined, and its first word has the same letters as several open words in a row, ignoring case, and would replace the last of them, it replaces them all. So "send an e-mail to the office" and then "email to the office today" give "send an email to the office today". The rule for cuts comes first.

There are two limits. If one of those words has settled, they aren't closed up, so a settled "e-" gives "e-email". And otherwise words still agree whole or not at all, so "email" and then "e-mail" may leave a gap.

## Words that are opened up
When a piece is joined, and its first two or more words have just the letters of an open word in the overlap, ignoring case, they replace that word alone. The open words before it settle, and its opening signs are kept as usual. So "Please do not email the report to the whole office" and then "e-mail the report to the whole office today" give "Please do not e-mail the report to the whole office today". The overlap must take no more edits if they end at that word, and the piece's first word mustn't agree with the overlap's first. This comes before the rules for endings.

Failing that, two or more words in a row of the piece may have just the letters of the last settled word. If the overlap takes no more edits when they stand for it, they're left out, with any words before them, and the rest replaces the tail. So after a settled "I cannot", a piece that starts "I can not come" or "can not come" is written from "come". This comes before the rules for endings too, and never looks across a gap, an end or a cancel.

There are two limits:
- The parts are still written if it takes fewer edits to have them replace open words. So if "really come" follows that settled "cannot", "can not come" gives "cannot can not come".
- Opening up an earlier settled word can add its last part and double the next word, if the overlap has no open words.

## Words that are removed
When a piece's first word doesn't agree with the overlap's first, but does with the open word two before that, the piece replaces the text from that earlier word, whose opening signs are kept as usual. So "I um uh think we should all go home" and then "I think we should all go home now" give just the second. The overlap, lengthened by those two words, must still meet both minimums, but `feed` reports it without them. Every other rule for a first word comes first.

There are two limits:
- A longer removal or a shorter overlap can still double the word. So "I um uh think we should" and "I think we should go" give "I um I think we should go".
- A first word that's really corrected to the word two before it loses two words.

## Other limits
None of these leaves a marker.

**Speech that repeats itself can lose a clause,** even if it was never revised. "we can not dedicate, we can not" and "we can not consecrate, we can not hallow" give only the second, since it looks like a correction. A higher `min_agreement` helps, and 90 keeps both there. The rules for revisions apply to such a join too, so it can also lose two words or a sign before the clause.

- A similar line replaces the one before, so "job 1 finished with status ok" and "job 2 finished with status ok" leave only job 2.
- A repeated phrase can be doubled. Even with drafts, "we will fight and we will" and "we will fight and he wins today" give "we will fight and we will fight and he wins today".
- A misread first word replaces a good one, as "lck" does "quick". So does a heading or a "♪" that starts every piece. Dots that start every piece get into the text.
- A first word that stands for two replaces only the second, so "I do not want" can become "I do don't want".
- A correction is taken for a cut even if it has a sign, so "-5" doesn't replace "15".
- A piece that stops early takes back the words after it. If it stops inside the last settled word, it leaves a scrap, as in "station sta".
- A different number can count as a repeat, so "1.5", an end and "15" give "1.5".
- Drafts can hide a real gap. With three, "Please go to the shop and buy" and the unrelated "to the best of my knowledge" give "Please go to the best of my knowledge".
- In Thai and Khmer, the default minimum is only two letters, so unrelated pieces are sometimes joined. Raise `min_words` for them.
- An end can leave a blank line, if a whole last line was taken back just before it.

## The demo
demo/main.stet reads a piece from each line of its input, and prints the text as it settles.

    stet build demo/main.stet -o tmp/demo
    tmp/demo < demo/captions.txt

## Speed
A feed's time grows with the square of the piece's length, and not with the text so far. A million words in 16-word captions take about 3 seconds, and two pieces of 20,000 words take about 2. A long piece takes up to half as long again if it starts in mid-word, opens up a word or removes two. If its first words spell open words of several different lengths, each length takes another pass. Halving `min_agreement` can double the search. So can one draft, since each that's set aside takes another search: with 20 drafts, two pieces of 20,000 words that don't overlap take about 30 seconds. A million words of live speech in short pieces, fed as each is heard, take about 5. But if each piece is the whole utterance so far, one of 1,000 words takes about 4 seconds, and one of 4,000 takes nearly 4 minutes. A cancel's time doesn't depend on earlier utterances. Like an end, it frees the words of its own, which takes about 7 ms for a million.

## What's proved
Here a letter is any character that isn't ignored as a space or punctuation, so digits and emoji count.

The proofs show that a join follows the rules below, but not that the text is what was said. The overlap that ranks best can start at the wrong word, and then a word is lost or doubled with no marker, even without drafts. The limits above have examples.

**Always**
- Settled text only grows at its end. Gaps never move, and each is at a marker.
- Feeding the latest piece again changes nothing. A repeat that's spelled differently only respells open words, and after an end or a cancel it changes nothing.
- No piece makes the package's own code overflow or index out of range.

**Words and punctuation**
- Splitting a piece into words loses only the whitespace around it, unless it has no letters at all.
- Two words with the same letters agree, whatever their punctuation, so "1.5" agrees with "15". But punctuation also decides where words end, so it can change a join: "e-mail" is two words, and doesn't agree with "email".
- If two pieces agree word for word, `feed` returns the same for either, with the same overlap.
- Every letter of the words that are kept is written, once and in order.
- When a word is written after other text, its opening punctuation is only left out as far as that text already ends with it. Any run of whitespace matches any other.

**Whether a piece is joined**
- A piece is compared with just the words since the last gap, end or cancel, whether settled or open.
- It's only joined at an overlap that meets both minimums. Unless it's a repeat, no such overlap is missed, even one that needs drafts set aside.
- Only drafts are set aside to make an overlap, and as few as will do. `overlap.dropped` says how many. It doesn't count words within the overlap that the piece replaces or removes.
- The overlap is the one that ranks best with the words that are left, and is never shorter than an exact match with them.
- Within an utterance, a piece with words that isn't joined or repeated is a redraft just when the conditions under "Live speech" hold. Otherwise it follows a gap.
- A redraft needs drafts to be on, settles nothing, and loses no word but drafts.
- At a gap, all of the earlier text settles, drafts included, and a marker follows it.
- After a start, a redraft or a gap, the tail is exactly the piece, less the whitespace around it.

**What a join writes**
- If the overlap is exact, the words are those of the text, less any drafts that were dropped, and then those of the piece after the overlap.
- If the overlap is within the tail, the open words before it settle, and the piece's words replace the rest.
- If it reaches into settled text, nothing settles. The piece's words that stand for settled text are left out, and the rest replace the tail. The piece is divided at the first point that takes the fewest edits.
- The only exceptions are for the piece's first words, and the first that fits applies:
  1. If the overlap has two edits or more, and they open up an open word, the whole piece is written from that word. The open words before it settle.
  2. If the overlap isn't exact, and some of them open up the last settled word, they're left out, with any before them. Nothing settles, and the rest of the piece replaces the tail.
  3. If the first word is found to be the ending of an open word that it would replace, that word stays open as it was spelled, even if the piece is repeated. The open words before it settle.
  4. If it's found to be the ending of the last settled word, and can be counted as added just before the tail, it's left out. Nothing settles, and the rest of the piece replaces the tail.
  5. Within the tail, it may spell the overlap's first word again, or close up a row of open words that ends with that one. It then replaces them all.
  6. The piece is written from two words before the overlap just when the conditions under "Words that are removed" hold.
- In cases 1, 5 and 6, and at a repeat, the first word takes the opening signs of the word that it starts at, if its own are missing or are only their ending.
- Words that settle at a join are as they were written, except that they may lose what's found to be a lone sign at their end. That's never a letter, and only happens if the piece has punctuation before its first word.

**Ends and cancels**
- An end settles all of the text as it's written, and adds nothing.
- A cancel removes all of the open words, and says how many. It changes no settled text, gap or earlier utterance.
- When no utterance is in progress, neither changes anything, and a cancel returns 0.
- After either, the next piece that has words and isn't a repeat starts an utterance.
- A start adds no gap. It has a separator before it, unless it's the text's first, or a cancel left the text empty or ending with one. So a cancel never leads to a separator at the text's start, or straight after another.
- If an utterance of one piece is cancelled, the next start gives the same text and gaps as if it had come in that one's place.

## What's only tested
- Which characters are letters, and where one word ends and the next begins. The proofs start from the words that were found.
- That case is ignored, which is tried on every case of each letter in Unicode, and that words with different letters don't agree.
- That the written text splits back into the words that were kept. The proofs cover its letters, but not that a space or punctuation still parts two words at a join. It's tried on generated streams that mix scripts, marks and punctuation.
- That a join doesn't double punctuation, or add a space that isn't needed.
- That signs, scraps and closed-up words only need looking for at the overlap's first word, which is all that the proofs cover. It's tried on tickers that scroll both ways, and against a model that looks at every word that the piece's first could replace.
- Which word a sign goes with in a script without spaces, and when a lone sign is replaced. They're tried on generated corrections, and on tickers that scroll both ways.
- That a speech comes out as it was said when a word is opened up, or up to two are removed. It's tried on generated revisions of distinct words, with long overlaps.
- That it's the first row that's left out, if several could stand for the last settled word.
- Telling whether one word is the ending of another. It's tried at every cut of generated text in ten scripts.
- That a join after dropping drafts writes just what it would if they had never been there. The proofs cover each rule for a join, but don't compare the two. Whole streams are compared with a model that removes the drafts first.
- That live speech comes out as it was said. It's tried with three drafts, on generated utterances of distinct words that grow one at a time, with up to three last words misheard.
- That an end never leads to a separator at the text's start, or straight after another. It's tried on generated feeds, ends and cancels in any order.
- That a feed's time doesn't grow with the text so far, nor a cancel's with earlier utterances.
- That the ranking is the one in NOTES.md, since the proofs share its formula with the code. Whole streams, with varied case and punctuation, are compared with a slow, plain model.
