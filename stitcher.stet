// Joins overlapping pieces of text, such as rolling captions, into one text without repeats.
//
//     var captions = Stitcher.new()
//     _ = captions.feed("the quick brown fox jumped")
//     _ = captions.feed("Quick brown fox jumps over the dog.")
//     expect captions.text() == "the Quick brown fox jumps over the dog."

pub module

// Pieces come from outside, so no text may make an index or a slice fail.
must only panic explicitly

import unicode
import ./distance
import ./overlap { Minimums }
import ./passage { Passage }
import ./placement { Join }
import ./words { Words }

pub type DraftCount = Int where 0 <= it <= 20
pub type Overlap = overlap.Overlap
pub type Percent = overlap.Percent
pub type WordCount = overlap.WordCount

pub data Options {
  // How many words of an overlap have to agree.
  min_words: WordCount = 2,
  // What percentage of an overlap's words have to agree. At 100, no word may be corrected.
  min_agreement: Percent = 75,
  // What's written where continuity was lost. No spaces are added around it.
  gap_marker: Text = " [...] ",
  // What's written between one utterance and the next. No spaces are added around it.
  separator: Text = "\n",
  // How many of the last open words are drafts: guesses that a later piece may drop.
  draft_words: DraftCount = 0,
}

// What became of a piece.
pub type Outcome =
  | started          // It was the first of the text, or of a new utterance.
  | joined(Overlap)  // It continued the text. The overlap says how many drafts were dropped.
  | redrafted        // It replaced the whole tail, which was only a first guess.
  | after_gap        // No overlap was good enough, so all of it follows a gap marker.
  | repeated         // It had the same words as the piece before, and added none.
  | no_words         // It was only spaces and punctuation, and nothing changed.

pub type Stitcher {
  pub readonly options: Options,
  // The text that will never change, with its gap markers and separators. It only grows at the end.
  pub readonly settled: Text = "",
  // The byte offset in `settled` of each gap marker, which tells it from text that looks like one.
  pub readonly gaps: List<Size> = [],
  // The words since the last gap, end or cancel.
  passage: Passage = Passage.empty(),
  // The keys of the latest piece that had words, even if its utterance is over.
  latest: List<Text> = [],
  // Whether a separator has to be written before another utterance starts.
  needs_separator: Bool = false,
}
  // The tail comes from the latest piece.
  claim @passage.ends_like(@latest)

  // The first utterance needs no separator, and one that isn't cancelled needs one after it.
  claim if @latest.is_empty() { @passage.keys.is_empty() and not @needs_separator }
  claim if not @passage.keys.is_empty() { @needs_separator }

  // Two utterances never run together.
  claim @needs_separator or @settled.is_empty() or @settled.ends_with(@options.separator)

  // Each gap is at a marker.
  claim every at in @gaps { appears_at(@settled, @options.gap_marker, at) }

  // The tail is written after what really comes before it.
  claim if @passage.open.size < @passage.keys.size {
    @settled.ends_with(@passage.last_settled.text)
  }

pub fn Stitcher.new(take options: Options = Options {}) -> Stitcher {
  claim result.options == options
  claim result.settled == "" and result.gaps.is_empty() and result.latest.is_empty()

  Stitcher { options }
}

// The text after `settled`, which a later piece may still correct.
pub fn Stitcher.tail(self) -> Text {
  claim words.letters(result) == words.letters(@passage.open.join(""))

  @passage.tail()
}

// The settled text and then the tail. After the last piece, this is the finished text.
pub fn Stitcher.text(self) -> Text {
  claim result.starts_with(@settled)
  claim words.letters(result.bytes[@settled.size..]) == words.letters(@passage.open.join(""))

  @settled + @tail()
}

// Adds the next piece.
pub fn Stitcher.feed(edit self, piece: Str) -> Outcome {
  spec given = words.split(piece)
  spec separator = if old @needs_separator { (old @options).separator } else { "" }

  // Nothing that has settled ever changes, and nor do the options that the user chose.
  claim @settled.starts_with(old @settled) and @options == old @options
  claim if result is not :after_gap { @gaps == old @gaps }

  // A join never rests on too few words, or rewrites more of them than the options allow.
  claim if result is :joined(used) {
    min(used.text_words, used.piece_words) >= @options.min_words
      and 100 * used.edits
        <= (100 - @options.min_agreement) * max(used.text_words, used.piece_words)
  }

  // It's never shorter than an exact match, which would leave some of that match's words doubled.
  claim every exact: Overlap {
    if (old self).matches_exactly(given.keys, exact) {
      result is :repeated or (result is :joined(used) and covers(used, exact))
    }
  }

  // A join that revises nothing loses no word and doubles none.
  claim if result is :joined(used) and used.edits == 0 {
    @passage.keys == (old self).remaining(used) + given.keys[used.piece_words..]
  }

  // A new piece that isn't joined becomes the tail, just as it was given.
  claim if result is :started | :redrafted | :after_gap {
    @passage.keys == given.keys
      and @passage.open == given.spellings
      and if @tail() returns tail { tail == unicode.trim(piece) }
  }

  // The first of these rules that fits decides what becomes of the piece.
  claim if given.keys.is_empty() {
    result is :no_words
  } else if given.keys == old @latest {
    result is :repeated
  } else if not (old self).is_in_utterance() {
    result is :started
  } else if (old self).has_overlap(given.keys) {
    result is :joined(used) and (old self).is_best(given.keys, used)
  } else if (old self).is_first_guess_at(given.keys) {
    result is :redrafted
  } else {
    result is :after_gap
  }

  // This is what each of those does to the text that was there. The rules for a join are in
  // placement.stet, in order.
  claim match result {
    :no_words => identical(self, old self) and words.letters(unicode.trim(piece)).is_empty()
    :repeated => @settled == old @settled and @passage.is_respelled(old @passage, given)
    :started => @settled == old @settled + separator
    :joined(used) => @passage.has_settled(old @passage, given, @settled.bytes[old @settled.size..])
      and @passage.is_joined(old @passage, given, (old self).join_of(given.keys, used).place())
    :redrafted => @settled == old @settled and (old self).firm_words().is_prefix_of(@passage.keys)
    :after_gap => @settled == (old self).text() + @options.gap_marker
      and @gaps == old @gaps + [(old self).text().size]
  }

  // No piece ends an utterance, and until the next one starts, nothing changes.
  claim @is_in_utterance() == ((old self).is_in_utterance() or result is :started)
  claim if not @is_in_utterance() { identical(self, old self) }
  claim @needs_separator == (old @needs_separator or result is :started)

  // A repeat of this piece would be known as one, and would find nothing to respell.
  claim if result is not :no_words { @latest == given.keys and @passage.is_up_to_date(given) }

  incoming = words.split(piece)
  if incoming.keys.is_empty() { return :no_words }

  // This comes before the search, since a piece may be too short to overlap even itself.
  if incoming.keys == @latest {
    @passage.respell(incoming)
    return :repeated
  }

  if not @is_in_utterance() {
    if @needs_separator { @settled.add(@options.separator) }
    @start_passage(incoming)
    :started
  } else if @find_overlap(incoming.keys) is some(found) {
    proof distance.zero_is_exact(
      @remaining(found).last_items(found.text_words),
      incoming.keys[..found.piece_words],
    )
    @join(incoming, found)
    :joined(found)
  } else if @is_redrafted_by(incoming.keys) {
    @start_passage(incoming)
    :redrafted
  } else {
    @mark_gap()
    @start_passage(incoming)
    :after_gap
  }
}

// Says that the utterance is over. The tail settles, and the next piece that has words and isn't a
// repeat starts a new utterance, after a separator.
pub fn Stitcher.end_utterance(edit self) {
  // All of the text settles as it's written, drafts included, and nothing is added.
  claim @settled == (old self).text() and @passage.open.is_empty() and @gaps == old @gaps

  // No word is left for a later piece to overlap, but a repeat is still known as one.
  claim @passage.keys.is_empty() and @latest == old @latest and @options == old @options
  claim @needs_separator == old @needs_separator

  // Before any words, or after a cancel or another end, it changes nothing.
  claim if not (old self).is_in_utterance() { identical(self, old self) }

  if @is_in_utterance() { @end_passage() }
}

// Says that the utterance was only noise, and returns how many words were removed. The tail is
// removed, but what has settled stays. The next piece that has words and isn't a repeat starts a
// new utterance.
pub fn Stitcher.cancel_utterance(edit self) -> Size {
  // All of the open words are removed and counted, and nothing else in the text changes.
  claim result == old @passage.open.size and @passage.open.is_empty()
  claim @text() == old @settled and @settled == old @settled and @gaps == old @gaps

  // No word is left for a later piece to overlap, but a repeat is still known as one.
  claim @passage.keys.is_empty() and @latest == old @latest and @options == old @options

  // Before any words, or after an end or another cancel, it changes nothing.
  claim if not (old self).is_in_utterance() { result == 0 and identical(self, old self) }

  // The next utterance is parted from what's left, unless that's nothing or a separator serves.
  claim if (old self).is_in_utterance() {
    @needs_separator == not (@settled.is_empty() or @settled.ends_with(@options.separator))
  }

  if not @is_in_utterance() { return 0 }

  removed = @passage.open.size
  @passage = Passage.empty()
  @needs_separator = not @settled.is_empty() and not @settled.ends_with(@options.separator)
  removed
}

fn Options.minimums(self) -> Minimums {
  // The claims on `feed` share this, so they wouldn't notice a stricter minimum than the user's.
  claim result.words == @min_words and result.percent == @min_agreement

  Minimums { words: @min_words, percent: @min_agreement }
}

// Whether an utterance has started, and hasn't been ended or cancelled.
fn Stitcher.is_in_utterance(self) -> Bool { not @passage.keys.is_empty() }

// How many of the last open words are drafts.
fn Stitcher.drafts(self) -> Size { min(@options.draft_words, @passage.open.size) }

// The words of the passage that are left once this overlap's drafts are dropped.
fn Stitcher.remaining(self, used: Overlap) -> [Text] {
  require used.dropped <= @passage.keys.size

  // The claims on `feed` share this, so they wouldn't notice if it left out another word.
  claim result.is_prefix_of(@passage.keys) and result.size + used.dropped == @passage.keys.size

  @passage.keys[..@passage.keys.size - used.dropped]
}

fn Stitcher.start_passage(edit self, take piece: Words) {
  proved require not piece.keys.is_empty()

  @latest = piece.keys
  @passage = Passage.of(piece)
  @needs_separator = true
}

// Sets aside as few drafts as it takes for an overlap to meet the minimums, and returns the best
// one with the words that are left.
fn Stitcher.find_overlap(self, piece: [Text]) -> Overlap? {
  claim if result is some(found) { @accepts(piece, found) }
  claim every other: Overlap {
    if @accepts(piece, other) { result is some(found) and @prefers(found, other) }
  }

  for dropped in 0..@drafts() + 1 {
    text = @passage.keys[..@passage.keys.size - dropped]
    found = overlap.find_best(text, @passage.open.size - dropped, piece, @options.minimums())
      else continue
    return Overlap { ..found, dropped }
  }

  none
}

// Whether the passage is only a first guess, too short to overlap, that this piece may replace.
fn Stitcher.is_redrafted_by(self, piece: [Text]) -> Bool {
  firm_words = @passage.open.size - @drafts()
  @options.draft_words > 0
    and @passage.tail_start() == 0
    and firm_words < @options.min_words
    and piece.starts_with(@passage.keys[..firm_words])
}

// Settles the open words before the piece, and puts it in place of the rest, along with any drafts
// that it drops.
fn Stitcher.join(edit self, take piece: Words, found: Overlap) {
  proved require @accepts(piece.keys, found)

  placement = @join_of(piece.keys, found).place()
  @settled.add(@passage.join(piece, placement))
  @latest = piece.keys
}

// What the rules for placing a piece need to know.
fn Stitcher.join_of(self, piece: [Text], found: Overlap) -> Join {
  proved require @accepts(piece, found)

  // The claims on `feed` share this, so they wouldn't notice if it gave the rules other words.
  claim result.text == @remaining(found)
    and result.tail_start + @passage.open.size == @passage.keys.size
  claim result.piece == piece and result.found == found and result.minimums == @options.minimums()

  text = @remaining(found)
  start = text.size - found.text_words
  Join {
    text,
    tail_start: @passage.tail_start(),
    start,
    piece,
    found,
    minimums: @options.minimums(),
  }
}

// Settles the tail, and leaves no words for a later piece to overlap.
fn Stitcher.end_passage(edit self) {
  written = @tail()
  @passage = Passage.empty()
  @settled.add(written)
}

// Ends the passage with a gap marker.
fn Stitcher.mark_gap(edit self) {
  proved require @is_in_utterance()

  @end_passage()
  @gaps.push(@settled.size)
  @settled.add(@options.gap_marker)
}

// Whether this overlap only drops drafts, is really there without them, and meets the minimums.
spec fn Stitcher.accepts(self, piece: [Text], used: Overlap) -> Bool {
  used.dropped <= min(@options.draft_words, @passage.open.size)
    and used.is_between(@remaining(used), piece)
    and used.meets(@options.minimums())
}

spec fn Stitcher.has_overlap(self, piece: [Text]) -> Bool {
  any found: Overlap { @accepts(piece, found) }
}

// Whether this overlap is accepted, and no better one is.
spec fn Stitcher.is_best(self, piece: [Text], used: Overlap) -> Bool {
  @accepts(piece, used) and every other: Overlap {
    if @accepts(piece, other) { @prefers(used, other) }
  }
}

// Whether one overlap drops fewer drafts than another, or as many and ranks at least as high.
spec fn Stitcher.prefers(self, used: Overlap, other: Overlap) -> Bool {
  used.dropped < other.dropped
    or (used.dropped == other.dropped
      and used.dropped <= @passage.open.size
      and other.rank(@passage.open.size - used.dropped)
        <= used.rank(@passage.open.size - used.dropped))
}

// Whether this overlap only drops drafts, and is long enough with no word revised.
spec fn Stitcher.matches_exactly(self, piece: [Text], exact: Overlap) -> Bool {
  exact.dropped <= min(@options.draft_words, @passage.open.size)
    and exact.is_between(@remaining(exact), piece)
    and exact.edits == 0
    and exact.piece_words >= @options.min_words
}

// Whether an overlap drops fewer drafts than an exact one, or as many and is at least as long.
spec fn covers(used: Overlap, exact: Overlap) -> Bool {
  used.dropped < exact.dropped
    or (used.dropped == exact.dropped
      and min(used.text_words, used.piece_words) >= exact.piece_words)
}

// Whether nothing has settled, and the words that aren't drafts are few and start the piece.
spec fn Stitcher.is_first_guess_at(self, piece: [Text]) -> Bool {
  @options.draft_words > 0
    and @passage.open.size == @passage.keys.size
    and @firm_words().size < @options.min_words
    and @firm_words().is_prefix_of(piece)
}

// The words of the passage that are too far from its end to be drafts.
spec fn Stitcher.firm_words(self) -> [Text] {
  @passage.keys[..max(0, @passage.keys.size - @options.draft_words)]
}
