// Joins overlapping pieces of text, such as rolling captions, into one text without repeats.
//
//     var captions = Stitcher.new()
//     _ = captions.feed("the quick brown fox jumped")
//     _ = captions.feed("Quick brown fox jumps over the dog.")
//     expect captions.text() == "the Quick brown fox jumps over the dog."

pub module

// Pieces come from outside, so no text may make an index or a slice fail.
must only panic explicitly

import unicode
import ./distance
import ./lone_sign
import ./overlap { Minimums }
import ./punctuation
import ./rows { Rows }
import ./words { Words }

pub type DraftCount = Int where 0 <= it <= 20
pub type Overlap = overlap.Overlap
pub type Percent = overlap.Percent
pub type WordCount = overlap.WordCount

pub data Options {
  // How many words of an overlap have to agree.
  min_words: WordCount = 2,
  // What percentage of an overlap's words have to agree. At 100, no word may be corrected.
  min_agreement: Percent = 75,
  // What's written where continuity was lost. No spaces are added around it.
  gap_marker: Text = " [...] ",
  // What's written between one utterance and the next. No spaces are added around it.
  separator: Text = "\n",
  // How many of the last open words are drafts: guesses that a later piece may drop.
  draft_words: DraftCount = 0,
}

// What became of a piece.
pub type Outcome =
  | started          // It was the first of the text, or of a new utterance.
  | joined(Overlap)  // It continued the text. The overlap says how many drafts were dropped.
  | redrafted        // It replaced the whole tail, which was only a first guess.
  | after_gap        // No overlap was good enough, so all of it follows a gap marker.
  | repeated         // It had the same words as the piece before, and added none.
  | no_words         // It was only spaces and punctuation, and nothing changed.

// Where a piece that's joined is written. All but `late` hold an open word's place in `passage`.
type Placement =
  | cut(Size)        // The piece starts in the middle of that word, which stays.
  | respelled(Size)  // It starts by spelling that word again, which may keep its opening.
  | replaced(Size)   // It starts with another word in that one's place.
  | late(Size)       // This many of its words stand for settled text, and are left out.

pub type Stitcher {
  pub readonly options: Options,
  // The text that will never change, with its gap markers and separators. It only grows at the end.
  pub readonly settled: Text = "",
  // The byte offset in `settled` of each gap marker, which tells it from text that looks like one.
  pub readonly gaps: List<Size> = [],
  // The words that a join last settled. The tail is written after these, and not after all of
  // `settled`, since finding the last letter of a Khmer or Burmese text can mean reading all of it.
  last_settled: Text = "",
  // Whether a lone sign after those words was corrected, so that it didn't settle with them.
  is_sign_open: Bool = false,
  // The keys of the words since the last gap, end or cancel, which a piece can overlap.
  passage: List<Text> = [],
  // The spellings of those that are still open.
  open: List<Text> = [],
  // The keys of the latest piece that had words, even if its utterance is over.
  latest: List<Text> = [],
  // Whether that piece had only the ending of the first open word, which an earlier one spelled.
  latest_is_cut: Bool = false,
  // Whether a separator has to be written before another utterance starts.
  needs_separator: Bool = false,
}
  claim @open.size <= @passage.size and @open.size <= @latest.size
  claim if @latest.is_empty() { @passage.is_empty() }
  claim if @latest_is_cut { not @open.is_empty() }

  // The first utterance needs no separator, and one that isn't cancelled needs one after it.
  claim if @latest.is_empty() { not @needs_separator }
  claim if not @passage.is_empty() { @needs_separator }

  // Two utterances never run together.
  claim @needs_separator or @settled.is_empty() or @settled.ends_with(@options.separator)

  // Each gap is at a marker.
  claim every at in @gaps { appears_at(@settled, @options.gap_marker, at) }

  // The tail is written after what really comes before it.
  claim if @open.size < @passage.size { @settled.ends_with(@last_settled) }

  // The words that a piece is compared with end with the ones that are shown in the tail.
  claim every i, spelling in @open {
    @passage[@passage.size - @open.size + i] == words.key_of(spelling)
  }

  // Those are the latest piece's last words, apart from one that was kept whole.
  claim every i in Int(@latest_is_cut)..@open.size {
    @passage[@passage.size - @open.size + i] == @latest[@latest.size - @open.size + i]
  }

pub fn Stitcher.new(take options: Options = Options {}) -> Stitcher {
  claim result.options == options
  claim result.settled == "" and result.gaps.is_empty() and result.latest.is_empty()

  Stitcher { options }
}

// The text after `settled`, which a later piece may still correct.
pub fn Stitcher.tail(self) -> Text {
  claim words.letters(result) == words.letters(@open.join(""))

  @spell_open(@open.size)
}

// The settled text and then the tail. After the last piece, this is the finished text.
pub fn Stitcher.text(self) -> Text {
  claim result.starts_with(@settled)
  claim words.letters(result.bytes[@settled.size..]) == words.letters(@open.join(""))

  @settled + @tail()
}

// Adds the next piece.
pub fn Stitcher.feed(edit self, piece: Str) -> Outcome {
  spec given = words.split(piece)

  // Nothing that has settled ever changes, and nor do the options that the user chose.
  claim @settled.starts_with(old @settled) and @options == old @options
  claim if result is not :after_gap { @gaps == old @gaps }

  // A join never rests on too few words, or rewrites more of them than the options allow.
  claim if result is :joined(used) {
    min(used.text_words, used.piece_words) >= @options.min_words
      and 100 * used.edits
        <= (100 - @options.min_agreement) * max(used.text_words, used.piece_words)
  }

  // It's never shorter than an exact match, which would leave some of that match's words doubled.
  claim every exact: Overlap {
    if (old self).matches_exactly(given.keys, exact) {
      result is :repeated or (result is :joined(used) and covers(used, exact))
    }
  }

  // A join that revises nothing loses no word and doubles none.
  claim if result is :joined(used) and used.edits == 0 {
    @passage == (old self).remaining(used) + given.keys[used.piece_words..]
  }

  // A new piece that isn't joined becomes the tail, just as it was given.
  claim if result is :started | :redrafted | :after_gap {
    @passage == given.keys
      and @open == given.spellings
      and if @tail() returns tail { tail == unicode.trim(piece) }
  }

  // The first of these rules that fits decides what becomes of the piece.
  claim if given.keys.is_empty() {
    result is :no_words
  } else if given.keys == old @latest {
    result is :repeated
  } else if not (old self).is_in_utterance() {
    result is :started
  } else if (old self).has_overlap(given.keys) {
    result is :joined(used) and (old self).is_best(given.keys, used)
  } else if (old self).is_first_guess_at(given.keys) {
    result is :redrafted
  } else {
    result is :after_gap
  }

  // This is what each of those does to the text that was there.
  claim match result {
    :no_words => identical(self, old self) and words.letters(unicode.trim(piece)).is_empty()
    :repeated => @settled == old @settled and @is_respelled(old self, given)
    :started => @settled
      == old @settled + if old @needs_separator { @options.separator } else { "" }
    :joined(used) => @is_joined(old self, given, (old self).place(given.keys, used))
    :redrafted => @settled == old @settled
      and (old @passage)[..max(0, old @passage.size - @options.draft_words)].is_prefix_of(@passage)
    :after_gap => @settled == (old self).text() + @options.gap_marker
      and @gaps == old @gaps + [(old self).text().size]
  }

  // No piece ends an utterance, and until the next one starts, nothing changes.
  claim @is_in_utterance() == ((old self).is_in_utterance() or result is :started)
  claim if not @is_in_utterance() { identical(self, old self) }
  claim @needs_separator == (old @needs_separator or result is :started)

  // A repeat of this piece would be known as one, and would find nothing to respell.
  claim if result is not :no_words { @latest == given.keys and @is_up_to_date(given) }

  incoming = words.split(piece)
  if incoming.keys.is_empty() { return :no_words }

  // This comes before the search, since a piece may be too short to overlap even itself.
  if incoming.keys == @latest {
    @respell(incoming)
    return :repeated
  }

  if not @is_in_utterance() {
    if @needs_separator { @settled.add(@options.separator) }
    @start_passage(incoming)
    :started
  } else if @find_overlap(incoming.keys) is some(found) {
    proof distance.zero_is_exact(
      @remaining(found).last_items(found.text_words),
      incoming.keys[..found.piece_words],
    )
    @join(incoming, found)
    :joined(found)
  } else if @is_redrafted_by(incoming.keys) {
    @start_passage(incoming)
    :redrafted
  } else {
    @mark_gap()
    @start_passage(incoming)
    :after_gap
  }
}

// Says that the utterance is over. The tail settles, and the next piece that has words and isn't a
// repeat starts a new utterance, after a separator.
pub fn Stitcher.end_utterance(edit self) {
  // All of the text settles as it's written, drafts included, and nothing is added.
  claim @settled == (old self).text() and @open.is_empty() and @gaps == old @gaps

  // No word is left for a later piece to overlap, but a repeat is still known as one.
  claim @passage.is_empty() and @latest == old @latest and @options == old @options
  claim @needs_separator == old @needs_separator

  // Before any words, or after a cancel or another end, it changes nothing.
  claim if not (old self).is_in_utterance() { identical(self, old self) }

  @end_passage()
}

// Says that the utterance was only noise, and returns how many words were removed. The tail is
// removed, but what has settled stays. The next piece that has words and isn't a repeat starts a
// new utterance.
pub fn Stitcher.cancel_utterance(edit self) -> Size {
  // All of the open words are removed and counted, and nothing else in the text changes.
  claim result == old @open.size and @open.is_empty()
  claim @text() == old @settled and @settled == old @settled and @gaps == old @gaps

  // No word is left for a later piece to overlap, but a repeat is still known as one.
  claim @passage.is_empty() and @latest == old @latest and @options == old @options

  // Before any words, or after an end or another cancel, it changes nothing.
  claim if not (old self).is_in_utterance() { result == 0 and identical(self, old self) }

  // The next utterance is parted from what's left, unless that's nothing or a separator serves.
  claim if (old self).is_in_utterance() {
    @needs_separator == not (@settled.is_empty() or @settled.ends_with(@options.separator))
  }

  if not @is_in_utterance() { return 0 }

  removed = @open.size
  @clear_passage()
  @needs_separator = not @settled.is_empty() and not @settled.ends_with(@options.separator)
  removed
}

fn Options.minimums(self) -> Minimums {
  // The claims on `feed` share this, so they wouldn't notice a stricter minimum than the user's.
  claim result.words == @min_words and result.percent == @min_agreement

  Minimums { words: @min_words, percent: @min_agreement }
}

// Whether an utterance has started, and hasn't been ended or cancelled.
fn Stitcher.is_in_utterance(self) -> Bool { not @passage.is_empty() }

// Where the open words start in `passage`.
fn Stitcher.tail_start(self) -> Int { @passage.size - @open.size }

// How many of the last open words are drafts.
fn Stitcher.drafts(self) -> Size { min(@options.draft_words, @open.size) }

// The words of the passage that are left once this overlap's drafts are dropped.
fn Stitcher.remaining(self, used: Overlap) -> [Text] {
  require used.dropped <= @passage.size

  // The claims on `feed` share this, so they wouldn't notice if it left out another word.
  claim result.is_prefix_of(@passage) and result.size + used.dropped == @passage.size

  @passage[..@passage.size - used.dropped]
}

// Whether this overlap only drops drafts, is really there without them, and meets the minimums.
spec fn Stitcher.accepts(self, piece: [Text], used: Overlap) -> Bool {
  used.dropped <= min(@options.draft_words, @open.size)
    and used.is_between(@remaining(used), piece)
    and used.meets(@options.minimums())
}

spec fn Stitcher.has_overlap(self, piece: [Text]) -> Bool {
  any found: Overlap { @accepts(piece, found) }
}

// Whether this overlap is accepted, and no better one is.
spec fn Stitcher.is_best(self, piece: [Text], used: Overlap) -> Bool {
  @accepts(piece, used) and every other: Overlap {
    if @accepts(piece, other) { @prefers(used, other) }
  }
}

// Whether one overlap drops fewer drafts than another, or as many and ranks at least as high.
spec fn Stitcher.prefers(self, used: Overlap, other: Overlap) -> Bool {
  used.dropped < other.dropped
    or (used.dropped == other.dropped
      and used.dropped <= @open.size
      and other.rank(@open.size - used.dropped) <= used.rank(@open.size - used.dropped))
}

// Whether this overlap only drops drafts, and is long enough with no word revised.
spec fn Stitcher.matches_exactly(self, piece: [Text], exact: Overlap) -> Bool {
  exact.dropped <= min(@options.draft_words, @open.size)
    and exact.is_between(@remaining(exact), piece)
    and exact.edits == 0
    and exact.piece_words >= @options.min_words
}

// Whether an overlap drops fewer drafts than an exact one, or as many and is at least as long.
spec fn covers(used: Overlap, exact: Overlap) -> Bool {
  used.dropped < exact.dropped
    or (used.dropped == exact.dropped
      and min(used.text_words, used.piece_words) >= exact.piece_words)
}

// Whether nothing has settled, and the words that aren't drafts are few and start the piece.
spec fn Stitcher.is_first_guess_at(self, piece: [Text]) -> Bool {
  firm_words = max(0, @open.size - @options.draft_words)
  @options.draft_words > 0
    and @open.size == @passage.size
    and firm_words < @options.min_words
    and @passage[..firm_words].is_prefix_of(piece)
}

// Whether the open words are already spelled as a repeat of this piece would spell them.
spec fn Stitcher.is_up_to_date(self, piece: Words) -> Bool {
  left_out = piece.keys.size - @open.size
  if left_out < 0 or piece.keys.is_empty() { return false }
  if @latest_is_cut {
    @open[1..] == piece.spellings[left_out + 1..]
  } else if left_out == 0 {
    punctuation.is_spelled_as(@open[0], piece.spellings[0]) and @open[1..] == piece.spellings[1..]
  } else {
    @open == @spell_rest(piece, left_out)
  }
}

// Whether this is `before`, with the case and punctuation that a repeat has for its open words.
spec fn Stitcher.is_respelled(self, before: Stitcher, piece: Words) -> Bool {
  left_out = piece.keys.size - before.open.size
  @passage == before.passage
    and @open.size == before.open.size
    and @latest_is_cut == before.latest_is_cut
    and @last_settled == before.last_settled
    and @is_sign_open == before.is_sign_open
    and left_out >= 0
    and (@open == before.open or not before.is_up_to_date(piece))
    and if before.latest_is_cut {
      @open[0] == before.open[0] and @open[1..] == piece.spellings[left_out + 1..]
    } else if left_out == 0 {
      @is_spelled_like(before, before.tail_start(), piece)
    } else {
      @open == before.spell_rest(piece, left_out)
    }
}

// Whether this is `before`, with the piece written where it was placed.
spec fn Stitcher.is_joined(self, before: Stitcher, piece: Words, placement: Placement) -> Bool {
  if piece.keys.is_empty() or not @has_settled(before, piece) { return false }
  @latest_is_cut == (placement is :cut(_)) and match placement {
    :cut(at) => @tail_start() == at
      and at < before.passage.size
      and @passage == before.passage[..at + 1] + piece.keys[1..]
      and @open == [before.open[at - before.tail_start()]] + piece.spellings[1..]
    :respelled(at) => @tail_start() == at
      and @passage == before.passage[..at] + piece.keys
      and @is_spelled_like(before, at, piece)
    :replaced(at) => @tail_start() == at
      and @passage == before.passage[..at] + piece.keys
      and @open == piece.spellings
    :late(count) => @tail_start() == before.tail_start()
      and count <= piece.keys.size
      and @passage == before.passage[..@tail_start()] + piece.keys[count..]
      and @open == before.spell_rest(piece, count)
  }
}

// Whether the open words are the piece's, with any punctuation that scrolled off the word at `at`.
spec fn Stitcher.is_spelled_like(self, before: Stitcher, at: Int, piece: Words) -> Bool {
  before.tail_start() <= at < before.passage.size
    and 0 < @open.size
    and @open.size == piece.spellings.size
    and @open[0] == punctuation.keep_opening(before.spelling_at(at), piece.spellings[0])
    and @open[1..] == piece.spellings[1..]
}

// Whether just the words that left the tail's front have settled, less a lone sign that the piece
// corrects. A sign is left open just when one was taken off them.
spec fn Stitcher.has_settled(self, before: Stitcher, piece: Words) -> Bool {
  count = @tail_start() - before.tail_start()
  if count < 0 or count > before.open.size or piece.keys.is_empty() { return false }
  if count == 0 {
    return @settled == before.settled and @is_sign_open == before.is_sign_open
  }

  written = before.spell_open(count)
  kept = if @latest_is_cut {
    written
  } else {
    lone_sign.without_corrected_sign(written, piece.spellings[0])
  }

  @settled == before.settled + kept and @is_sign_open == (kept.size < written.size)
}

// Whether passage[at] is an open word, and this overlap would put its own ending in its place.
spec fn Stitcher.is_cut_at(self, at: Int, piece: [Text], used: Overlap) -> Bool {
  at >= @tail_start()
    and used.puts_first_at(@remaining(used), piece, at)
    and words.is_ending_of(piece[0], @passage[at])
}

// Whether this overlap could add the ending of the last settled word straight after that word.
spec fn Stitcher.is_scrap(self, piece: [Text], used: Overlap) -> Bool {
  used.text_words + used.dropped == @open.size
    and @tail_start() > 0
    and used.adds_first(@remaining(used), piece)
    and words.is_ending_of(piece[0], @passage[@tail_start() - 1])
}

// Whether passage[at] is an open word, which this overlap could replace with its parts: the first
// `count` words of the piece. That takes at least two edits.
spec fn Stitcher.is_opened_at(self, at: Int, count: Int, piece: [Text], used: Overlap) -> Bool {
  start = @remaining(used).size - used.text_words
  max(start, @tail_start()) <= at
    and count >= 2
    and used.edits >= 2
    and used.divides_at(@remaining(used), piece, at + 1, count)
    and @passage[start] != piece[0]
    and rows.spells(piece, 0, count, @passage[at])
}

// Whether piece[from..end] are parts of the last settled word, which this overlap could count as
// the end of the settled text. An exact overlap revises no word.
spec fn Stitcher.are_late_parts(self, from: Int, end: Int, piece: [Text], used: Overlap) -> Bool {
  @tail_start() > 0
    and used.edits > 0
    and from < used.piece_words
    and used.divides_at(@remaining(used), piece, @tail_start(), min(end, used.piece_words))
    and from + 2 <= end
    and rows.spells(piece, from, end, @passage[@tail_start() - 1])
}

// Whether the piece's first word isn't the overlap's, but is the open word two before it, and the
// overlap from there meets the minimums too.
spec fn Stitcher.is_removal(self, piece: [Text], used: Overlap) -> Bool {
  if used.text_words + used.dropped + 2 > @open.size { return false }
  longer = @remaining(used).last_items(used.text_words + 2)
  size = max(longer.size, used.piece_words)
  agreeing = size - distance.edit_distance(longer, piece[..used.piece_words])
  longer[0] == piece[0]
    and longer[2] != piece[0]
    and agreeing >= @options.min_words
    and 100 * agreeing >= @options.min_agreement * size
}

// The spelling of the open word whose key is passage[at].
spec fn Stitcher.spelling_at(self, at: Int) -> Str {
  require @tail_start() <= at < @passage.size

  @open[at - @tail_start()]
}

// Writes out the first `count` open words.
fn Stitcher.spell_open(self, count: Size) -> Text {
  require count <= @open.size

  // Every letter is written, once and in order, and a piece that starts a passage is kept as given.
  claim words.letters(result) == words.letters(@open[..count].join(""))
  claim if @open.size == @passage.size and not @latest_is_cut { result == @open[..count].join("") }

  // Only a word that follows text from another piece isn't written just as it was spelled.
  claim result.ends_with(@open[min(1 + Int(@latest_is_cut), count)..count].join(""))

  // Those lose no punctuation but what they share with the text that really comes before them.
  claim if count > 0 {
    result.starts_with(
      if @open.size == @passage.size {
        @open[0]
      } else {
        punctuation.spell_after(@last_settled, @open[0])
      }
    )
  }

  claim if @latest_is_cut and count > 1 {
    result.ends_with(punctuation.spell_after(@open[0], @open[1]).bytes + @open[2..count].join(""))
  }

  if count == 0 { return "" }

  // A gap marker isn't the text's punctuation, so a piece that starts like one is kept whole.
  starts_passage = @open.size == @passage.size
  first = if starts_passage { @open[0] } else { punctuation.spell_after(@last_settled, @open[0]) }

  // A word that was kept whole and the next one also come from two pieces.
  rest = if @latest_is_cut and count > 1 {
    second = punctuation.spell_after(@open[0], @open[1])
    proof respelling_keeps_letters(@open[1..count], second)
    second + @open[2..count].join("")
  } else {
    @open[1..count].join("")
  }

  proof respelling_keeps_letters(@open[..count], first)
  first + rest
}

fn Stitcher.start_passage(edit self, take piece: Words) {
  proved require not piece.keys.is_empty()

  @passage = piece.keys
  @open = piece.spellings
  @latest = piece.keys
  @latest_is_cut = false
  @needs_separator = true
}

// Gives the open words the spellings that a repeat of the latest piece has for them.
fn Stitcher.respell(edit self, piece: Words) {
  proved require piece.keys == @latest and not @latest.is_empty()

  claim if not @is_in_utterance() { identical(self, old self) }
  claim @is_respelled(old self, piece) and @is_up_to_date(piece)

  @open = if @latest_is_cut {
    @open[..1] + piece.spellings.last_items(@open.size - 1)
  } else if @open.size == piece.keys.size {
    first = punctuation.keep_opening(@open[0], piece.spellings[0])
    proof words.punctuation_is_ignored(first, piece.spellings[0])
    prove words.key_of(first) == piece.keys[0]
    [first] + piece.spellings[1..]
  } else {
    @spell_rest(piece, piece.keys.size - @open.size)
  }
}

// Sets aside as few drafts as it takes for an overlap to meet the minimums, and returns the best
// one with the words that are left.
fn Stitcher.find_overlap(self, piece: [Text]) -> Overlap? {
  claim if result is some(found) { @accepts(piece, found) }
  claim every other: Overlap {
    if @accepts(piece, other) { result is some(found) and @prefers(found, other) }
  }

  for dropped in 0..@drafts() + 1 {
    text = @passage[..@passage.size - dropped]
    found = overlap.find_best(text, @open.size - dropped, piece, @options.minimums()) else continue
    return Overlap { ..found, dropped }
  }

  none
}

// Whether the passage is only a first guess, too short to overlap, that this piece may replace.
fn Stitcher.is_redrafted_by(self, piece: [Text]) -> Bool {
  firm_words = @open.size - @drafts()
  @options.draft_words > 0
    and @tail_start() == 0
    and firm_words < @options.min_words
    and piece.starts_with(@passage[..firm_words])
}

// Settles the open words before the piece, and puts it in place of the rest, along with any drafts
// that it drops.
fn Stitcher.join(edit self, take piece: Words, found: Overlap) {
  require found.dropped <= @open.size, 1 <= found.text_words <= @passage.size - found.dropped
  require 1 <= found.piece_words <= piece.keys.size

  claim @is_joined(old self, old piece, (old self).place((old piece).keys, found))
  claim @is_up_to_date(old piece)

  tail_start = @tail_start()
  placement = @place(piece.keys, found)
  match placement {
    :cut(at) => {
      @settle(at - tail_start, replacement: none)
      @passage.truncate(at + 1)
      @passage.extend(piece.keys[1..])
      @open = [@open[at - tail_start]] + piece.spellings[1..]
    }
    :respelled(at) | :replaced(at) => {
      first = if placement is :respelled(_) {
        punctuation.keep_opening(@open[at - tail_start], piece.spellings[0])
      } else {
        piece.spellings[0]
      }

      proof words.punctuation_is_ignored(first, piece.spellings[0])
      @settle(at - tail_start, replacement: piece.spellings[0])
      @passage.truncate(at)
      @passage.extend(piece.keys)
      @open = [first] + piece.spellings[1..]
    }
    :late(count) => {
      rest = @spell_rest(piece, count)
      @passage.truncate(tail_start)
      @passage.extend(piece.keys[count..])
      @open = rest
    }
  }

  @latest = piece.keys
  @latest_is_cut = placement is :cut(_)
}

// Places the piece by the first rule that fits.
fn Stitcher.place(self, piece: [Text], found: Overlap) -> Placement {
  require found.dropped <= @open.size, 1 <= found.text_words <= @passage.size - found.dropped
  require 1 <= found.piece_words <= piece.size

  claim match result {
    :cut(at) | :respelled(at) | :replaced(at) => @tail_start() <= at < @passage.size
    :late(count) => count <= piece.size
  }

  // Each rule only applies if none before it does.
  spec from = @remaining(found).size - found.text_words
  claim if @find_opened(piece, found) is some(at) {
    result == :respelled(at)
  } else if @find_late_parts(piece, found) is some(end) {
    result == :late(end)
  } else if any at in 0..@passage.size { @is_cut_at(at, piece, found) } {
    result is :cut(last)
      and @is_cut_at(last, piece, found)
      and every at in last + 1..@passage.size { not @is_cut_at(at, piece, found) }
  } else if @is_scrap(piece, found) {
    result == :late(1)
  } else if from < @tail_start() {
    result is :late(count)
      and overlap.is_dividing_point(
        @passage[from..@tail_start()],
        @remaining(found)[@tail_start()..],
        piece[..found.piece_words],
        count,
      )
  } else if @find_respelled(piece[0], from) is some(at) {
    result == :respelled(at)
  } else if @is_removal(piece, found) {
    result == :respelled(from - 2)
  } else {
    result == :replaced(from)
  }

  // No rule moves a piece whose overlap is exact.
  claim if found.edits == 0
      and @remaining(found).last_items(found.text_words) == piece[..found.piece_words] {
    first = @remaining(found).size - found.text_words
    if first >= @tail_start() {
      result is :respelled(at) and at == first
    } else {
      result is :late(count) and count == @tail_start() - first
    }
  }

  if @find_opened(piece, found) is some(at) { return :respelled(at) }
  if @find_late_parts(piece, found) is some(end) { return :late(end) }
  if @find_cut(piece, found) is some(at) { return :cut(at) }
  if @starts_with_scrap(piece, found) { return :late(1) }

  start = @remaining(found).size - found.text_words
  if start < @tail_start() {
    (settled, open) = (@passage[start..@tail_start()], @remaining(found)[@tail_start()..])
    return :late(overlap.dividing_point(settled, open, piece[..found.piece_words]))
  }

  if @find_respelled(piece[0], start) is some(at) { return :respelled(at) }
  if @removes_two(piece, found) { return :respelled(start - 2) }
  :replaced(start)
}

// Adds the first `count` open words to the settled text. The piece's word that replaces the next
// one, if any does, may correct a lone sign at their end.
fn Stitcher.settle(edit self, count: Size, replacement: Str?) {
  require count <= @open.size

  if count == 0 { return }
  written = @spell_open(count)
  kept = if replacement is some(word) {
    lone_sign.without_corrected_sign(written, word)
  } else {
    written
  }

  @settled.add(kept)
  @is_sign_open = kept.size < written.size
  @last_settled = kept
}

// Spells the piece's words after those that stand for settled text. A lone sign is spelled with the
// word before it, so one that's still open has to be brought along.
fn Stitcher.spell_rest(self, piece: Words, late_words: Size) -> List<Text> {
  require late_words <= piece.spellings.size

  // Every word is as the piece has it, but for that sign.
  claim result.size == piece.spellings.size - late_words
  claim if not @is_sign_open or late_words == 0 { result == piece.spellings[late_words..] }
  claim if @is_sign_open and late_words > 0 and not result.is_empty() {
    result[1..] == piece.spellings[late_words + 1..]
      and result[0]
        == lone_sign.lone_sign(piece.spellings[late_words - 1]) + piece.spellings[late_words]
  }

  claim every i, spelling in result { words.key_of(spelling) == piece.keys[late_words + i] }

  var rest = copy piece.spellings[late_words..]
  if @is_sign_open and 0 < late_words < piece.spellings.size {
    rest[0] = lone_sign.lone_sign(piece.spellings[late_words - 1]) + rest[0]
    proof words.punctuation_is_ignored(rest[0], piece.spellings[late_words])
  }

  rest
}

// Finds the last open word in `passage` that the piece's first words open up, as "e-mail" does
// "email". The overlap may start before it, since two words can as well replace two as one.
fn Stitcher.find_opened(self, piece: [Text], found: Overlap) -> Size? {
  require found.dropped <= @open.size, 1 <= found.text_words <= @passage.size - found.dropped
  require 1 <= found.piece_words <= piece.size

  claim if result is some(at) { @tail_start() <= at < @passage.size }
  claim if result is some(at) {
    any count in 0..=piece.size { @is_opened_at(at, count, piece, found) }
  }

  claim every at in 0..@passage.size {
    every count in 0..=piece.size {
      if @is_opened_at(at, count, piece, found) { result is some(last) and at <= last }
    }
  }

  text = @remaining(found)
  start = text.size - found.text_words
  if found.edits < 2 or text[start] == piece[0] { return none }

  (earlier, first_open) = (text[start..], max(start, @tail_start()))
  (parts, wholes) = (Rows.of(piece), rows.decomposed(text[first_open..]))
  var opened: Size? = none
  spec var opened_by = 0
  for count in 2..found.piece_words + 1 {
    invariant every k in 0..@passage.size {
      every n in 0..count {
        if @is_opened_at(k, n, piece, found) { opened is some(last) and k <= last }
      }
    }

    letters = parts.letters(0, count)
    if not wholes.any(whole => whole.bytes == letters) { continue }

    // One pass serves every word with these letters, however many the overlap has.
    rest = piece[count..found.piece_words]
    steps = distance.steps_between(earlier, rest)
    spec before = opened
    for at in (opened else first_open)..text.size {
      invariant if opened is some(last) {
        first_open <= last <= at
          and last < text.size
          and @is_opened_at(last, opened_by, piece, found)
      }

      invariant if before is some(k) { opened is some(last) and k <= last }
      invariant every k in 0..at {
        if @is_opened_at(k, count, piece, found) { opened is some(last) and k <= last }
      }

      if wholes[at - first_open].bytes != letters { continue }
      first_edits = distance.between(text[start..at + 1], piece[..count])
      rest_edits = distance.to_beginnings(steps, earlier, at + 1 - start, rest)[rest.size]
      proof distance.is_symmetric(text[at + 1..], rest)
      if first_edits + rest_edits <= found.edits {
        opened = at
        spec opened_by = count
      }
    }
  }

  opened
}

// Finds the end of the piece's first row of words that opens up the last settled word, as "can not"
// does "cannot". If the overlap has no open words, it may end before the row does.
fn Stitcher.find_late_parts(self, piece: [Text], found: Overlap) -> Size? {
  require found.dropped <= @open.size, 1 <= found.text_words <= @passage.size - found.dropped
  require found.piece_words <= piece.size

  claim if result is some(end) {
    any from in 0..end { @are_late_parts(from, end, piece, found) }
  }

  claim every end in 0..=piece.size {
    every from in 0..end {
      if @are_late_parts(from, end, piece, found) { result is not none }
    }
  }

  (text, tail_start) = (@remaining(found), @tail_start())
  start = text.size - found.text_words
  if tail_start == 0 or start > tail_start or found.edits == 0 { return none }

  ends = rows.find_ends(piece, found.piece_words, text[tail_start - 1])
  if ends.is_empty() { return none }

  edits =
    overlap.edits_by_point(text[start..tail_start], text[tail_start..], piece[..found.piece_words])
  ends.first_where(end => edits[min(end, found.piece_words)] <= found.edits)
}

// Finds the open word in `passage` that the piece starts in the middle of. It needn't be the
// overlap's first, since the "at" that's left of "at that" agrees with the word before. Looking
// like an ending isn't enough, since the "is" of "is this what" only adds a word to "this what".
fn Stitcher.find_cut(self, piece: [Text], found: Overlap) -> Size? {
  require found.text_words + found.dropped <= @passage.size, 1 <= found.piece_words <= piece.size

  claim if result is some(cut) { @is_cut_at(cut, piece, found) }
  claim every at in 0..@passage.size {
    if @is_cut_at(at, piece, found) { result is some(cut) and at <= cut }
  }

  start = @remaining(found).size - found.text_words
  (earlier, rest) = (@remaining(found)[start..], piece[1..found.piece_words])

  // Each word that the overlap has before the cut one takes an edit.
  candidates = earlier.first_items(found.edits + 1)
  if not candidates.any(word => words.is_ending_of(piece[0], word)) { return none }

  steps = distance.steps_between(earlier, rest)
  for at in reverse max(start, @tail_start())..start + candidates.size {
    if not words.is_ending_of(piece[0], @passage[at]) { continue }
    first_edits = distance.between(@passage[start..at + 1], piece[..1])
    rest_edits = distance.to_beginnings(steps, earlier, at + 1 - start, rest)[rest.size]
    if first_edits + rest_edits == found.edits { return at }
  }

  none
}

// Finds the open word in `passage` that the piece's first word spells again, or the first of
// several that it closes up. They end with the overlap's first word. If an open word comes before
// that one, the piece's word is never just added, since that overlap would lose to a longer one.
fn Stitcher.find_respelled(self, first: Str, overlap_start: Size) -> Size? {
  require @tail_start() <= overlap_start < @passage.size

  spec parts = rows.decomposed(@passage[@tail_start()..overlap_start + 1])

  // Words are only closed up if they're open, and have just the first word's letters.
  claim if @passage[overlap_start] == first { result == overlap_start }
  claim if result is some(at) { @tail_start() <= at <= overlap_start }
  claim if result is some(at) and @passage[overlap_start] != first {
    parts[at - @tail_start()..].join("") == unicode.nfd(first)
  }

  // No such words are missed.
  claim every from in 0..parts.size {
    if parts[from..].join("") == unicode.nfd(first) {
      result is some(at) and @tail_start() + from <= at
    }
  }

  if @passage[overlap_start] == first { return overlap_start }
  @tail_start() + try rows.find_start(@passage[@tail_start()..overlap_start + 1], first)
}

// Whether the piece's first word is only the ending of the last settled word, and can be counted as
// added before the tail. That includes a tie, since the "is" that's left of "this is" agrees with
// the word after. An overlap that starts anywhere else pairs such an ending with its word.
fn Stitcher.starts_with_scrap(self, piece: [Text], found: Overlap) -> Bool {
  require found.dropped <= @open.size, 1 <= found.piece_words <= piece.size

  claim result == @is_scrap(piece, found)

  start = @tail_start()
  found.text_words + found.dropped == @open.size
    and start > 0
    and found.edits > 0
    and words.is_ending_of(piece[0], @passage[start - 1])
    and found.edits == 1 + distance.between(@remaining(found)[start..], piece[1..found.piece_words])
}

// Whether the piece's first word is the open word two before the overlap, with two words removed
// after it. The best overlap starts too late then, since replacing one word takes fewer edits.
fn Stitcher.removes_two(self, piece: [Text], found: Overlap) -> Bool {
  require found.dropped <= @open.size, 1 <= found.text_words <= @passage.size - found.dropped
  require 1 <= found.piece_words <= piece.size

  claim result == @is_removal(piece, found)

  text = @remaining(found)
  start = text.size - found.text_words
  if start - 2 < @tail_start() or text[start] == piece[0] or text[start - 2] != piece[0] {
    return false
  }

  edits = distance.between(text[start - 2..], piece[..found.piece_words])
  Overlap { ..found, text_words: found.text_words + 2, edits }.meets(@options.minimums())
}

// Settles the tail, and leaves no words for a later piece to overlap.
fn Stitcher.end_passage(edit self) {
  written = @tail()
  @clear_passage()
  @settled.add(written)
}

fn Stitcher.clear_passage(edit self) {
  @passage.clear()
  @open.clear()
  @latest_is_cut = false
}

// Ends the passage with a gap marker.
fn Stitcher.mark_gap(edit self) {
  proved require @is_in_utterance()

  @end_passage()
  @gaps.push(@settled.size)
  @settled.add(@options.gap_marker)
}

proof fn respelling_keeps_letters(spellings: [Text], first: Text) {
  require spellings.size > 0, words.letters(first) == words.letters(spellings[0])

  spec rest = spellings[1..].join("")
  claim spellings.join("") == spellings[0] + rest
  claim words.letters(first + rest) == words.letters(spellings.join(""))
  claim words.letters(first) + words.letters(rest) == words.letters(spellings.join(""))
}
