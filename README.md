# stitcher

Live captions and scrolling screen captures deliver the same words several times. Each piece overlaps the last, and sometimes corrects it. This Stet package joins those pieces into one text without repeats. It ignores case and punctuation when it looks for an overlap, and lets the newer wording win. Where it finds no overlap, it keeps both pieces, with a gap marker between them.

It can mistake new words for a correction, and then it loses words with no marker. Read the [limits](#limits) before you rely on it for an exact record.

## How to use it
Add it to your project with `stet add DIR text/stitcher`, where DIR is this folder. Then feed it the pieces in order.

```stet
import text/stitcher { Stitcher }

fn main() {
  var captions = Stitcher.new()
  _ = captions.feed("Good evening, and welcome to the whether")
  _ = captions.feed("and welcome to the weather report.")
  _ = captions.feed("sunny again by Friday")

  Console.print(captions.settled)   // Good evening, and welcome to the weather report. [...]
  Console.print(captions.tail())    // sunny again by Friday
  Console.print("{captions.gaps}")  // [48]
}
```

You can also try it from this folder. The first command runs that example. The second reads a piece from each line of its input, and prints the text as it settles.

    stet run demo/first.stet
    stet run demo/main.stet < demo/captions.txt

The text has two parts. The *settled* text will never change. The *tail* after it holds the *open* words, which the next piece may still correct. Words settle once a newer piece starts after them, a gap follows them, or their utterance is ended.

| Name | What it does |
|-|-|
| `feed(piece)` | It adds the next piece, and returns `:started`, `:joined(overlap)`, `:redrafted`, `:after_gap`, `:repeated` or `:no_words`. |
| `settled` | It holds the settled text. |
| `tail()` | It returns the tail. |
| `text()` | It returns both together. After the last piece, that's the finished text. |
| `gaps` | It holds the byte offset of each gap marker in `settled`. |
| `end_utterance()` | It says that the speaker has finished, and settles the tail. |
| `cancel_utterance()` | It says that the utterance was only noise, removes the tail, and returns how many words that had. |

To change the defaults, import `Options` too, and write `Stitcher.new(Options { min_words: 4 })`. The first two options are the *minimums*.

| Option | Default | What it sets |
|-|-|-|
| `min_words` | 2 | This many words of an overlap have to agree. Use 1 for captions that grow from a single word. |
| `min_agreement` | 75 | This percentage of its words have to agree, from 1 to 100. Raise it for logs, tables and speech that repeats itself. |
| `gap_marker` | `" [...] "` | This is written where continuity was lost. |
| `separator` | `"\n"` | This is written between one utterance and the next. |
| `draft_words` | 0 | This many of the last open words, from 0 to 20, are *drafts*: guesses that a later piece may drop. |

A speech recognizer's newest words are guesses, and it says when an utterance is over, or was only noise. Tell the stitcher all of that, as demo/live.stet does.

```stet
import text/stitcher { Options, Stitcher }

fn main() {
  var speech = Stitcher.new(Options { draft_words: 3 })
  _ = speech.feed("Could")
  _ = speech.feed("Good even")  // This replaces the first guess.
  _ = speech.feed("Good evening.")
  speech.end_utterance()

  _ = speech.feed("uh huh")  // This was only a cough.
  removed = speech.cancel_utterance()
  Console.print("{removed} words removed")  // 2 words removed

  _ = speech.feed("we will meet at the station at tea for tree")
  if speech.feed("meet at the station at two forty three") is :joined(overlap) {
    Console.print("{overlap.dropped} drafts dropped")  // 2 drafts dropped
  }

  speech.end_utterance()

  // Good evening.
  // we will meet at the station at two forty three
  Console.print(speech.settled)
}
```

## What's proved
The proofs show that the package follows its rules on every input. They don't show that the text is what was said, since the overlap that ranks best can be the wrong one. Here a *letter* is any character that isn't a space or punctuation, and a *new* piece is one that has words and isn't a repeat.

- Settled text only grows at its end. Gaps never move, and each is at a marker.
- Feeding the latest piece again changes nothing. A repeat that's spelled differently only respells open words, and after an end or a cancel it changes nothing.
- A piece is compared with just the words since the last gap, end or cancel. Unless it's a repeat, it's joined just when an overlap with them meets both minimums.
- A join drops as few drafts as will do, and no other words, to make its overlap. That overlap ranks best with the words that are left, and is never shorter than an exact match with them.
- A join at an exact overlap loses no word but those drafts, and doubles none.
- Every join follows the first rule that fits under [Where a joined piece is written](#where-a-joined-piece-is-written), and keeps opening punctuation where those rules say so, as a repeat does. The words that settle are as they were written, apart from what's found to be a lone sign. That's never a letter, and only goes if the piece starts with punctuation.
- Within an utterance, a new piece that isn't joined is a redraft just when the rule for one fits, and otherwise follows a gap. A redraft settles nothing and loses only drafts, and a gap loses nothing. After either, or a start, the tail is exactly the piece, less the whitespace around it.
- An end settles the text as it's written. A cancel removes and counts the open words, and changes nothing else in the text. Outside an utterance, neither changes anything.
- After either, the next new piece starts an utterance, with no gap. It follows a separator, unless it's the text's first, or a cancel left the text empty or ending with one. A cancelled utterance of one piece leaves no trace once the next has started.
- Splitting a piece that has letters into words loses only the whitespace around it. Every letter of the words that are kept is written, once and in order. A word's opening punctuation is only left out as shared if the text already ends with it.
- Two words with the same letters agree, whatever their punctuation. If two pieces agree word for word, `feed` returns the same for either.
- No piece makes the package's own code overflow or index out of range.

## What's only tested
- The proofs start from the words that were found. Tests check which characters are letters, where a word ends, and whether one word is the ending of another, in ten scripts. They also check that case is ignored for every letter in Unicode, and that words with different letters don't agree.
- The proofs share the formula for ranking overlaps with the code. They also only look at the overlap's first word for a closed-up word, for scrolled-off punctuation and for the ending of a settled word. Whole streams are compared with a slow, plain model that has its own ranking and looks at every word.
- That model also checks that a join writes just what it would if the dropped drafts had never been there, and that the first row is left out if several could stand for the last settled word.
- Generated streams check that a join never runs two words together, doubles punctuation or adds a needless space, and that an end never leads to a separator at the text's start or straight after another.
- Generated corrections and tickers check which word a sign goes with, and when a lone sign is replaced.
- Generated speeches of distinct words come out as they were said when a word is broken up, up to two are removed, or up to three drafts are misheard.
- Timed runs check that a feed doesn't slow down as the text grows, nor a cancel after many utterances.

## Limits
The examples use the default options unless they say otherwise.

### Words that are lost with no marker
- **Speech that repeats itself can lose a clause,** even if it was never revised. "we can not dedicate, we can not" and "we can not consecrate, we can not hallow" give only the second, since it looks like a correction. A `min_agreement` of 90 keeps both.
- **The rules for revisions apply to such a join too,** even where the pieces also have a shorter, exact overlap, so two words or a sign before the clause can go with it. "we said they will go on to the end and we will" and "we will go on to the end and we will win" give only the second. Again, 90 keeps both.
- A similar line replaces the one before, so "job 1 finished with status ok" and "job 2 finished with status ok" leave only job 2.
- A phrase that's really said twice at a join may be kept once.
- A remark that arrives whole, twice running, is a repeat, even after an end or a cancel. So "Yes.", an end and "YES!" give "Yes.", and "no", a cancel and "No." leave nothing. A different number can be a repeat too, so "1.5", an end and "15" give "1.5".
- A piece that stops early takes back the words after it, if its overlap still meets the minimums.
- A misread first word replaces a good one, as "lck" does "quick". So does a heading or a "♪" that starts every piece.
- A first word that's really corrected to the word two before it loses two words.
- A first word that's corrected to its own ending is taken for a cut. So "he" doesn't replace "she", "5" doesn't replace "-5", and even "-5" doesn't replace "15".
- A first word that looks like the ending of the last settled word can be left out. After a settled "this", that loses an "is" that was really added, or the "is" of an "is not" that corrects "was".
- With drafts, a short remark that isn't ended is taken for a guess, so "Yes." and then "No." give "No.".
- Drafts can hide a real gap. With three, "Please go to the shop and buy" and the unrelated "to the best of my knowledge" give "Please go to the best of my knowledge".
- In Thai and Khmer, the default minimum is only two letters, so unrelated pieces are sometimes joined. Raise `min_words` for them.

### Text that's doubled or left over with no marker
- A repeated phrase can be doubled. Even with drafts, "we will fight and we will" and "we will fight and he wins today" give "we will fight and we will fight and he wins today".
- Removing more than two words after a piece's first, or two in a short overlap, can double it. So "I um uh think we should" and "I think we should go" give "I um I think we should go".
- A first word that stands for two replaces only the second, so "I do not want" can become "I do don't want".
- Words aren't closed up if one of them has settled, so a settled "e-" gives "e-email". Nor are they if the piece adds a word straight after them, so "the U. S. A. is" can become "the U. USA really is".
- The parts of the last settled word are still written if it takes fewer edits to have them replace open words. So after a settled "cannot" and an open "really come", "can not come" gives "cannot can not come". Breaking up an earlier settled word can add its last part and double the next word, if the overlap has no open words.
- A piece that stops inside the last settled word leaves part of it, as in "station sta".
- A lone sign that isn't replaced settles with the word before it, so a later correction gives "$ € 5". A sign that touches its word never replaces a lone one, so "$ 5" and then "€5" give "$ €5".
- Dots that start every piece get into the text, and "wait... go home" and then "...go home" keep both sets.
- An end can leave a blank line, if a whole last line was taken back just before it. So can a cancel, if the cancelled words were indented.

### Gaps where nothing was missed
- A cut word doesn't agree with the whole one, so an overlap with a cut word at each end needs eight words. Lower `min_agreement` for a narrow box.
- Nor does a word agree with its parts, so "email" and then "e-mail" leave a gap if the overlap is short.
- A piece can be too short to overlap, so "Good" and then "Good evening" have a gap between them, unless drafts are on.
- A cancel can't remove what has settled. So "one two", "red green", a cancel and "blue" give "one two [...] ", a separator and "blue". Turn drafts on, so that one short guess replaces another and doesn't settle it.

### Speed
A feed's time grows with the square of the piece's length, and not with the text so far. A million words take about 3 seconds as 16-word captions, or 5 as live speech in short pieces. But if each piece is the whole utterance so far, one of 1,000 words takes about 4 seconds, and one of 4,000 takes nearly 4 minutes.

Two pieces of 20,000 words take about 2 seconds, or up to half as long again if the second starts in mid-word, breaks up a word or removes two. If its first words spell open words of several lengths, each length takes another pass. Halving `min_agreement` can double the search, and each draft that's set aside takes another. So with 20 drafts, two such pieces that don't overlap take about 30 seconds. An end or a cancel frees its own utterance's words, which takes about 7 ms for a million.

## The fine rules
NOTES.md says what counts as a word, how overlaps are ranked, and how ties are broken.

### What becomes of a piece
A piece that has words, and isn't a repeat or the start of an utterance, takes the first of these that fits.

1. It's joined, if an overlap meets the minimums.
2. The last draft is set aside, then the last two, and so on. As soon as an overlap with what's left meets the minimums, the piece is joined as if those drafts had never been there. `overlap.dropped` counts them, but not the words that the piece revises within the overlap.
3. It's a redraft, and replaces the whole tail. That needs drafts to be on, and no word to have settled since the utterance began or since its last gap. The open words that aren't drafts have to be fewer than `min_words`, and the piece has to start with them.
4. It follows a gap, and any drafts are kept before the marker.

### Where a joined piece is written
The first of these rules that fits applies. The open words before the piece settle, and it replaces the rest.

1. **It breaks up an open word.** Its first two or more words have just the letters of an open word in the overlap, as "e-mail" has of "email", and it's written from that word. The overlap must take no more edits that way, and the piece's first word mustn't agree with the overlap's first.
2. **It breaks up the last settled word.** Two or more of its words in a row have just that word's letters, and the overlap, which isn't exact, takes no more edits if they stand for it. They're left out, with any words before them. So after a settled "I cannot", "I can not come" is written from "come".
3. **It cuts an open word.** Its first word is only the ending of an open word that it would replace, even if it also agrees with the word before. The whole word stays open, with its own punctuation and space, even if the piece is repeated. So "the quick brown fox jumps" and "ick brown fox jumps over" keep "quick".
4. **It cuts the last settled word.** Its first word is only the ending of that one, and would be added straight after it. It's left out.
5. **It starts in settled text.** Its words that stand for that text are left out, along with their corrections. It's divided at the first point that takes the fewest edits.
6. **It starts with the same letters.** Its first word agrees with the overlap's first, or closes up a row of open words that ends with that one, as "email" does "e-mail". It replaces them all.
7. **It removes two words.** Its first word agrees with the open word two before the overlap, and it's written from there. So "I um uh think we should all go home" and "I think we should all go home now" give just the second. The overlap must still meet the minimums with those two words, but `feed` reports it without them.
8. Otherwise it's written from the start of the overlap.

### Opening punctuation
A word's *opening punctuation* is whatever it was written with before its first letter, including any spaces. Under rules 1, 6 and 7, and at a repeat, the piece's first word keeps the earlier word's opening punctuation if its own is missing, or is only the ending of that. So "It was -5 degrees out" and "5 degrees out there" keep "-5", through any number of pieces. The word's case and closing punctuation are still the newer piece's. Different opening punctuation wins, as "+5" would there, and any later word of a piece can lose its own.

### Signs
A *sign* is a run of `+`, `-`, `−`, `±`, `>` or currency symbols. After a word in a script without spaces, a sign that touches a digit is that number's opening punctuation, just as it is after a space. So "明天的气温是-5度左右吧" and "+5度左右吧，请注意" give "明天的气温是+5度左右吧，请注意". While the number is open, a piece that scrolls back can also add, change or remove its sign.

A *lone sign* stands between spaces. If a piece's first word replaces the open word after one, and has only a different sign and whitespace before it, the newer sign wins. So "It costs $ 5 a day" and "€ 5 a day now" give "It costs € 5 a day now". A sign's own ending, as ">" is of ">>", isn't different, and other punctuation stays.

### Ends and cancels
Both work with or without drafts. An end settles the drafts too, and a cancel removes the open words with their punctuation. The next piece that has words and isn't a repeat is `:started`. Its separator is written just before it, already settled, and isn't listed in `gaps`. So an end never leaves a separator at the text's end, but a cancel can, and that one serves for the next utterance. Outside an utterance, a cancel returns 0.

## Where the code is
| File | What it does |
|-|-|
| stitcher.stet | It has the public calls, and decides what becomes of a piece. |
| words.stet | It splits a piece into words, and compares them. |
| overlap.stet, distance.stet | They find the best overlap. |
| placement.stet, rows.stet | They decide where a joined piece is written. |
| passage.stet | It keeps the words since the last gap, end or cancel, and writes the tail. |
| punctuation.stet, lone_sign.stet | They write what's between two pieces. |
| proved.stet | It proves the laws about several calls. |

To check a change, run `stet prove --thorough` and then `stet test --thorough --scripts`.
