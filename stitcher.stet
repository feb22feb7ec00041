// Joins overlapping pieces of text, such as rolling captions, into one text without repeats.
//
//     var captions = Stitcher.new()
//     _ = captions.feed("the quick brown fox jumped")
//     _ = captions.feed("Quick brown fox jumps over the dog.")
//     expect captions.text() == "the Quick brown fox jumps over the dog."

pub module

// Pieces come from outside, so no text may make an index or a slice fail.
must only panic explicitly

import unicode
import ./distance
import ./lone_sign { LastSettled }
import ./overlap { Minimums }
import ./placement { Join, Placement }
import ./punctuation
import ./words { Words }

pub type DraftCount = Int where 0 <= it <= 20
pub type Overlap = overlap.Overlap
pub type Percent = overlap.Percent
pub type WordCount = overlap.WordCount

pub data Options {
  // How many words of an overlap have to agree.
  min_words: WordCount = 2,
  // What percentage of an overlap's words have to agree. At 100, no word may be corrected.
  min_agreement: Percent = 75,
  // What's written where continuity was lost. No spaces are added around it.
  gap_marker: Text = " [...] ",
  // What's written between one utterance and the next. No spaces are added around it.
  separator: Text = "\n",
  // How many of the last open words are drafts: guesses that a later piece may drop.
  draft_words: DraftCount = 0,
}

// What became of a piece.
pub type Outcome =
  | started          // It was the first of the text, or of a new utterance.
  | joined(Overlap)  // It continued the text. The overlap says how many drafts were dropped.
  | redrafted        // It replaced the whole tail, which was only a first guess.
  | after_gap        // No overlap was good enough, so all of it follows a gap marker.
  | repeated         // It had the same words as the piece before, and added none.
  | no_words         // It was only spaces and punctuation, and nothing changed.

pub type Stitcher {
  pub readonly options: Options,
  // The text that will never change, with its gap markers and separators. It only grows at the end.
  pub readonly settled: Text = "",
  // The byte offset in `settled` of each gap marker, which tells it from text that looks like one.
  pub readonly gaps: List<Size> = [],
  // The words that a join last settled. The tail is written after these, and not after all of
  // `settled`, since finding the last letter of a Khmer or Burmese text can mean reading all of it.
  last_settled: LastSettled = LastSettled.of(""),
  // The keys of the words since the last gap, end or cancel, which a piece can overlap.
  passage: List<Text> = [],
  // The spellings of those that are still open.
  open: List<Text> = [],
  // The keys of the latest piece that had words, even if its utterance is over.
  latest: List<Text> = [],
  // Whether that piece had only the ending of the first open word, which an earlier one spelled.
  latest_is_cut: Bool = false,
  // Whether a separator has to be written before another utterance starts.
  needs_separator: Bool = false,
}
  claim @open.size <= @passage.size and @open.size <= @latest.size
  claim if @latest.is_empty() { @passage.is_empty() }
  claim if @latest_is_cut { not @open.is_empty() }

  // The first utterance needs no separator, and one that isn't cancelled needs one after it.
  claim if @latest.is_empty() { not @needs_separator }
  claim if not @passage.is_empty() { @needs_separator }

  // Two utterances never run together.
  claim @needs_separator or @settled.is_empty() or @settled.ends_with(@options.separator)

  // Each gap is at a marker.
  claim every at in @gaps { appears_at(@settled, @options.gap_marker, at) }

  // The tail is written after what really comes before it.
  claim if @open.size < @passage.size { @settled.ends_with(@last_settled.text) }

  // The words that a piece is compared with end with the ones that are shown in the tail.
  claim every i, spelling in @open {
    @passage[@passage.size - @open.size + i] == words.key_of(spelling)
  }

  // Those are the latest piece's last words, apart from one that was kept whole.
  claim every i in Int(@latest_is_cut)..@open.size {
    @passage[@passage.size - @open.size + i] == @latest[@latest.size - @open.size + i]
  }

pub fn Stitcher.new(take options: Options = Options {}) -> Stitcher {
  claim result.options == options
  claim result.settled == "" and result.gaps.is_empty() and result.latest.is_empty()

  Stitcher { options }
}

// The text after `settled`, which a later piece may still correct.
pub fn Stitcher.tail(self) -> Text {
  claim words.letters(result) == words.letters(@open.join(""))

  @spell_open(@open.size)
}

// The settled text and then the tail. After the last piece, this is the finished text.
pub fn Stitcher.text(self) -> Text {
  claim result.starts_with(@settled)
  claim words.letters(result.bytes[@settled.size..]) == words.letters(@open.join(""))

  @settled + @tail()
}

// Adds the next piece.
pub fn Stitcher.feed(edit self, piece: Str) -> Outcome {
  spec given = words.split(piece)

  // Nothing that has settled ever changes, and nor do the options that the user chose.
  claim @settled.starts_with(old @settled) and @options == old @options
  claim if result is not :after_gap { @gaps == old @gaps }

  // A join never rests on too few words, or rewrites more of them than the options allow.
  claim if result is :joined(used) {
    min(used.text_words, used.piece_words) >= @options.min_words
      and 100 * used.edits
        <= (100 - @options.min_agreement) * max(used.text_words, used.piece_words)
  }

  // It's never shorter than an exact match, which would leave some of that match's words doubled.
  claim every exact: Overlap {
    if (old self).matches_exactly(given.keys, exact) {
      result is :repeated or (result is :joined(used) and covers(used, exact))
    }
  }

  // A join that revises nothing loses no word and doubles none.
  claim if result is :joined(used) and used.edits == 0 {
    @passage == (old self).remaining(used) + given.keys[used.piece_words..]
  }

  // A new piece that isn't joined becomes the tail, just as it was given.
  claim if result is :started | :redrafted | :after_gap {
    @passage == given.keys
      and @open == given.spellings
      and if @tail() returns tail { tail == unicode.trim(piece) }
  }

  // The first of these rules that fits decides what becomes of the piece.
  claim if given.keys.is_empty() {
    result is :no_words
  } else if given.keys == old @latest {
    result is :repeated
  } else if not (old self).is_in_utterance() {
    result is :started
  } else if (old self).has_overlap(given.keys) {
    result is :joined(used) and (old self).is_best(given.keys, used)
  } else if (old self).is_first_guess_at(given.keys) {
    result is :redrafted
  } else {
    result is :after_gap
  }

  // This is what each of those does to the text that was there.
  claim match result {
    :no_words => identical(self, old self) and words.letters(unicode.trim(piece)).is_empty()
    :repeated => @settled == old @settled and @is_respelled(old self, given)
    :started => @settled
      == old @settled + if old @needs_separator { @options.separator } else { "" }
    :joined(used) => @is_joined(old self, given, (old self).join_of(given.keys, used).place())
    :redrafted => @settled == old @settled
      and (old @passage)[..max(0, old @passage.size - @options.draft_words)].is_prefix_of(@passage)
    :after_gap => @settled == (old self).text() + @options.gap_marker
      and @gaps == old @gaps + [(old self).text().size]
  }

  // No piece ends an utterance, and until the next one starts, nothing changes.
  claim @is_in_utterance() == ((old self).is_in_utterance() or result is :started)
  claim if not @is_in_utterance() { identical(self, old self) }
  claim @needs_separator == (old @needs_separator or result is :started)

  // A repeat of this piece would be known as one, and would find nothing to respell.
  claim if result is not :no_words { @latest == given.keys and @is_up_to_date(given) }

  incoming = words.split(piece)
  if incoming.keys.is_empty() { return :no_words }

  // This comes before the search, since a piece may be too short to overlap even itself.
  if incoming.keys == @latest {
    @respell(incoming)
    return :repeated
  }

  if not @is_in_utterance() {
    if @needs_separator { @settled.add(@options.separator) }
    @start_passage(incoming)
    :started
  } else if @find_overlap(incoming.keys) is some(found) {
    proof distance.zero_is_exact(
      @remaining(found).last_items(found.text_words),
      incoming.keys[..found.piece_words],
    )
    @join(incoming, found)
    :joined(found)
  } else if @is_redrafted_by(incoming.keys) {
    @start_passage(incoming)
    :redrafted
  } else {
    @mark_gap()
    @start_passage(incoming)
    :after_gap
  }
}

// Says that the utterance is over. The tail settles, and the next piece that has words and isn't a
// repeat starts a new utterance, after a separator.
pub fn Stitcher.end_utterance(edit self) {
  // All of the text settles as it's written, drafts included, and nothing is added.
  claim @settled == (old self).text() and @open.is_empty() and @gaps == old @gaps

  // No word is left for a later piece to overlap, but a repeat is still known as one.
  claim @passage.is_empty() and @latest == old @latest and @options == old @options
  claim @needs_separator == old @needs_separator

  // Before any words, or after a cancel or another end, it changes nothing.
  claim if not (old self).is_in_utterance() { identical(self, old self) }

  @end_passage()
}

// Says that the utterance was only noise, and returns how many words were removed. The tail is
// removed, but what has settled stays. The next piece that has words and isn't a repeat starts a
// new utterance.
pub fn Stitcher.cancel_utterance(edit self) -> Size {
  // All of the open words are removed and counted, and nothing else in the text changes.
  claim result == old @open.size and @open.is_empty()
  claim @text() == old @settled and @settled == old @settled and @gaps == old @gaps

  // No word is left for a later piece to overlap, but a repeat is still known as one.
  claim @passage.is_empty() and @latest == old @latest and @options == old @options

  // Before any words, or after an end or another cancel, it changes nothing.
  claim if not (old self).is_in_utterance() { result == 0 and identical(self, old self) }

  // The next utterance is parted from what's left, unless that's nothing or a separator serves.
  claim if (old self).is_in_utterance() {
    @needs_separator == not (@settled.is_empty() or @settled.ends_with(@options.separator))
  }

  if not @is_in_utterance() { return 0 }

  removed = @open.size
  @clear_passage()
  @needs_separator = not @settled.is_empty() and not @settled.ends_with(@options.separator)
  removed
}

fn Options.minimums(self) -> Minimums {
  // The claims on `feed` share this, so they wouldn't notice a stricter minimum than the user's.
  claim result.words == @min_words and result.percent == @min_agreement

  Minimums { words: @min_words, percent: @min_agreement }
}

// Whether an utterance has started, and hasn't been ended or cancelled.
fn Stitcher.is_in_utterance(self) -> Bool { not @passage.is_empty() }

// Where the open words start in `passage`.
fn Stitcher.tail_start(self) -> Int { @passage.size - @open.size }

// How many of the last open words are drafts.
fn Stitcher.drafts(self) -> Size { min(@options.draft_words, @open.size) }

// The words of the passage that are left once this overlap's drafts are dropped.
fn Stitcher.remaining(self, used: Overlap) -> [Text] {
  require used.dropped <= @passage.size

  // The claims on `feed` share this, so they wouldn't notice if it left out another word.
  claim result.is_prefix_of(@passage) and result.size + used.dropped == @passage.size

  @passage[..@passage.size - used.dropped]
}

// Whether this overlap only drops drafts, is really there without them, and meets the minimums.
spec fn Stitcher.accepts(self, piece: [Text], used: Overlap) -> Bool {
  used.dropped <= min(@options.draft_words, @open.size)
    and used.is_between(@remaining(used), piece)
    and used.meets(@options.minimums())
}

spec fn Stitcher.has_overlap(self, piece: [Text]) -> Bool {
  any found: Overlap { @accepts(piece, found) }
}

// Whether this overlap is accepted, and no better one is.
spec fn Stitcher.is_best(self, piece: [Text], used: Overlap) -> Bool {
  @accepts(piece, used) and every other: Overlap {
    if @accepts(piece, other) { @prefers(used, other) }
  }
}

// Whether one overlap drops fewer drafts than another, or as many and ranks at least as high.
spec fn Stitcher.prefers(self, used: Overlap, other: Overlap) -> Bool {
  used.dropped < other.dropped
    or (used.dropped == other.dropped
      and used.dropped <= @open.size
      and other.rank(@open.size - used.dropped) <= used.rank(@open.size - used.dropped))
}

// Whether this overlap only drops drafts, and is long enough with no word revised.
spec fn Stitcher.matches_exactly(self, piece: [Text], exact: Overlap) -> Bool {
  exact.dropped <= min(@options.draft_words, @open.size)
    and exact.is_between(@remaining(exact), piece)
    and exact.edits == 0
    and exact.piece_words >= @options.min_words
}

// Whether an overlap drops fewer drafts than an exact one, or as many and is at least as long.
spec fn covers(used: Overlap, exact: Overlap) -> Bool {
  used.dropped < exact.dropped
    or (used.dropped == exact.dropped
      and min(used.text_words, used.piece_words) >= exact.piece_words)
}

// Whether nothing has settled, and the words that aren't drafts are few and start the piece.
spec fn Stitcher.is_first_guess_at(self, piece: [Text]) -> Bool {
  firm_words = max(0, @open.size - @options.draft_words)
  @options.draft_words > 0
    and @open.size == @passage.size
    and firm_words < @options.min_words
    and @passage[..firm_words].is_prefix_of(piece)
}

// Whether the open words are already spelled as a repeat of this piece would spell them.
spec fn Stitcher.is_up_to_date(self, piece: Words) -> Bool {
  left_out = piece.keys.size - @open.size
  if left_out < 0 or piece.keys.is_empty() { return false }
  if @latest_is_cut {
    @open[1..] == piece.spellings[left_out + 1..]
  } else if left_out == 0 {
    punctuation.is_spelled_as(@open[0], piece.spellings[0]) and @open[1..] == piece.spellings[1..]
  } else {
    @open == @last_settled.spell_rest(piece, left_out)
  }
}

// Whether this is `before`, with the case and punctuation that a repeat has for its open words.
spec fn Stitcher.is_respelled(self, before: Stitcher, piece: Words) -> Bool {
  left_out = piece.keys.size - before.open.size
  @passage == before.passage
    and @open.size == before.open.size
    and @latest_is_cut == before.latest_is_cut
    and @last_settled == before.last_settled
    and left_out >= 0
    and (@open == before.open or not before.is_up_to_date(piece))
    and if before.latest_is_cut {
      @open[0] == before.open[0] and @open[1..] == piece.spellings[left_out + 1..]
    } else if left_out == 0 {
      @is_spelled_like(before, before.tail_start(), piece)
    } else {
      @open == before.last_settled.spell_rest(piece, left_out)
    }
}

// Whether this is `before`, with the piece written where it was placed.
spec fn Stitcher.is_joined(self, before: Stitcher, piece: Words, placement: Placement) -> Bool {
  if piece.keys.is_empty() or not @has_settled(before, piece) { return false }
  @latest_is_cut == (placement is :cut(_)) and match placement {
    :cut(at) => @tail_start() == at
      and at < before.passage.size
      and @passage == before.passage[..at + 1] + piece.keys[1..]
      and @open == [before.open[at - before.tail_start()]] + piece.spellings[1..]
    :same_word(at) => @tail_start() == at
      and @passage == before.passage[..at] + piece.keys
      and @is_spelled_like(before, at, piece)
    :other_word(at) => @tail_start() == at
      and @passage == before.passage[..at] + piece.keys
      and @open == piece.spellings
    :left_out(count) => @tail_start() == before.tail_start()
      and count <= piece.keys.size
      and @passage == before.passage[..@tail_start()] + piece.keys[count..]
      and @open == before.last_settled.spell_rest(piece, count)
  }
}

// Whether the open words are the piece's, with any punctuation that scrolled off the word at `at`.
spec fn Stitcher.is_spelled_like(self, before: Stitcher, at: Int, piece: Words) -> Bool {
  before.tail_start() <= at < before.passage.size
    and 0 < @open.size
    and @open.size == piece.spellings.size
    and @open[0] == punctuation.keep_opening(before.spelling_at(at), piece.spellings[0])
    and @open[1..] == piece.spellings[1..]
}

// Whether just the words that left the tail's front have settled, less a lone sign that the piece
// corrects. A sign is left open just when one was taken off them.
spec fn Stitcher.has_settled(self, before: Stitcher, piece: Words) -> Bool {
  count = @tail_start() - before.tail_start()
  if count < 0 or count > before.open.size or piece.keys.is_empty() { return false }
  if count == 0 {
    return @settled == before.settled and @last_settled == before.last_settled
  }

  written = before.spell_open(count)
  kept = if @latest_is_cut {
    written
  } else {
    lone_sign.without_corrected_sign(written, piece.spellings[0])
  }

  @settled == before.settled + kept and @last_settled.is_sign_open == (kept.size < written.size)
}

// The spelling of the open word whose key is passage[at].
spec fn Stitcher.spelling_at(self, at: Int) -> Str {
  require @tail_start() <= at < @passage.size

  @open[at - @tail_start()]
}

// Writes out the first `count` open words.
fn Stitcher.spell_open(self, count: Size) -> Text {
  require count <= @open.size

  // Every letter is written, once and in order, and a piece that starts a passage is kept as given.
  claim words.letters(result) == words.letters(@open[..count].join(""))
  claim if @open.size == @passage.size and not @latest_is_cut { result == @open[..count].join("") }

  // Only a word that follows text from another piece isn't written just as it was spelled.
  claim result.ends_with(@open[min(1 + Int(@latest_is_cut), count)..count].join(""))

  // Those lose no punctuation but what they share with the text that really comes before them.
  claim if count > 0 {
    result.starts_with(
      if @open.size == @passage.size {
        @open[0]
      } else {
        punctuation.spell_after(@last_settled.text, @open[0])
      }
    )
  }

  claim if @latest_is_cut and count > 1 {
    result.ends_with(punctuation.spell_after(@open[0], @open[1]).bytes + @open[2..count].join(""))
  }

  if count == 0 { return "" }

  // A gap marker isn't the text's punctuation, so a piece that starts like one is kept whole.
  starts_passage = @open.size == @passage.size
  first = if starts_passage {
    @open[0]
  } else {
    punctuation.spell_after(@last_settled.text, @open[0])
  }

  // A word that was kept whole and the next one also come from two pieces.
  rest = if @latest_is_cut and count > 1 {
    second = punctuation.spell_after(@open[0], @open[1])
    proof respelling_keeps_letters(@open[1..count], second)
    second + @open[2..count].join("")
  } else {
    @open[1..count].join("")
  }

  proof respelling_keeps_letters(@open[..count], first)
  first + rest
}

fn Stitcher.start_passage(edit self, take piece: Words) {
  proved require not piece.keys.is_empty()

  @passage = piece.keys
  @open = piece.spellings
  @latest = piece.keys
  @latest_is_cut = false
  @needs_separator = true
}

// Gives the open words the spellings that a repeat of the latest piece has for them.
fn Stitcher.respell(edit self, piece: Words) {
  proved require piece.keys == @latest and not @latest.is_empty()

  claim if not @is_in_utterance() { identical(self, old self) }
  claim @is_respelled(old self, piece) and @is_up_to_date(piece)

  @open = if @latest_is_cut {
    @open[..1] + piece.spellings.last_items(@open.size - 1)
  } else if @open.size == piece.keys.size {
    first = punctuation.keep_opening(@open[0], piece.spellings[0])
    proof words.punctuation_is_ignored(first, piece.spellings[0])
    prove words.key_of(first) == piece.keys[0]
    [first] + piece.spellings[1..]
  } else {
    @last_settled.spell_rest(piece, piece.keys.size - @open.size)
  }
}

// Sets aside as few drafts as it takes for an overlap to meet the minimums, and returns the best
// one with the words that are left.
fn Stitcher.find_overlap(self, piece: [Text]) -> Overlap? {
  claim if result is some(found) { @accepts(piece, found) }
  claim every other: Overlap {
    if @accepts(piece, other) { result is some(found) and @prefers(found, other) }
  }

  for dropped in 0..@drafts() + 1 {
    text = @passage[..@passage.size - dropped]
    found = overlap.find_best(text, @open.size - dropped, piece, @options.minimums()) else continue
    return Overlap { ..found, dropped }
  }

  none
}

// Whether the passage is only a first guess, too short to overlap, that this piece may replace.
fn Stitcher.is_redrafted_by(self, piece: [Text]) -> Bool {
  firm_words = @open.size - @drafts()
  @options.draft_words > 0
    and @tail_start() == 0
    and firm_words < @options.min_words
    and piece.starts_with(@passage[..firm_words])
}

// Settles the open words before the piece, and puts it in place of the rest, along with any drafts
// that it drops.
fn Stitcher.join(edit self, take piece: Words, found: Overlap) {
  require found.dropped <= @open.size, 1 <= found.text_words <= @passage.size - found.dropped
  require 1 <= found.piece_words <= piece.keys.size

  claim @is_joined(old self, old piece, (old self).join_of((old piece).keys, found).place())
  claim @is_up_to_date(old piece)

  tail_start = @tail_start()
  placement = @join_of(piece.keys, found).place()
  if placement is :cut(at) | :same_word(at) | :other_word(at) and at > tail_start {
    var settling = LastSettled.of(@spell_open(at - tail_start))

    // At a cut, the piece's first word isn't written, and nor is its sign.
    if placement is not :cut(_) { settling.correct_sign(piece.spellings[0]) }
    @settled.add(settling.text)
    @last_settled = settling
  }

  match placement {
    :cut(at) => {
      @passage.truncate(at + 1)
      @passage.extend(piece.keys[1..])
      @open = [@open[at - tail_start]] + piece.spellings[1..]
    }
    :same_word(at) | :other_word(at) => {
      first = if placement is :same_word(_) {
        punctuation.keep_opening(@open[at - tail_start], piece.spellings[0])
      } else {
        piece.spellings[0]
      }

      proof words.punctuation_is_ignored(first, piece.spellings[0])
      @passage.truncate(at)
      @passage.extend(piece.keys)
      @open = [first] + piece.spellings[1..]
    }
    :left_out(count) => {
      rest = @last_settled.spell_rest(piece, count)
      @passage.truncate(tail_start)
      @passage.extend(piece.keys[count..])
      @open = rest
    }
  }

  @latest = piece.keys
  @latest_is_cut = placement is :cut(_)
}

// What the rules for placing a piece need to know.
fn Stitcher.join_of(self, piece: [Text], found: Overlap) -> Join {
  require found.dropped <= @open.size, 1 <= found.text_words <= @passage.size - found.dropped
  require 1 <= found.piece_words <= piece.size

  // The claims on `feed` share this, so they wouldn't notice if it gave the rules other words.
  claim result.text == @remaining(found) and result.tail_start + @open.size == @passage.size
  claim result.piece == piece and result.found == found and result.minimums == @options.minimums()

  text = @remaining(found)
  start = text.size - found.text_words
  Join { text, tail_start: @tail_start(), start, piece, found, minimums: @options.minimums() }
}

// Settles the tail, and leaves no words for a later piece to overlap.
fn Stitcher.end_passage(edit self) {
  written = @tail()
  @clear_passage()
  @settled.add(written)
}

fn Stitcher.clear_passage(edit self) {
  @passage.clear()
  @open.clear()
  @latest_is_cut = false
}

// Ends the passage with a gap marker.
fn Stitcher.mark_gap(edit self) {
  proved require @is_in_utterance()

  @end_passage()
  @gaps.push(@settled.size)
  @settled.add(@options.gap_marker)
}

proof fn respelling_keeps_letters(spellings: [Text], first: Text) {
  require spellings.size > 0, words.letters(first) == words.letters(spellings[0])

  spec rest = spellings[1..].join("")
  claim spellings.join("") == spellings[0] + rest
  claim words.letters(first + rest) == words.letters(spellings.join(""))
  claim words.letters(first) + words.letters(rest) == words.letters(spellings.join(""))
}
