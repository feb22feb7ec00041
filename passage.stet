// Keeps the words since the last gap, end or cancel, and writes out those that are open.

import ./lone_sign { LastSettled }
import ./placement { Placement }
import ./punctuation
import ./words { Words }

// A gap, an end or a cancel replaces the whole passage, so nothing here can affect a later one.
pub type Passage {
  // The keys of all of its words, which a piece can overlap.
  pub readonly keys: List<Text> = [],
  // The spellings of those that are still open.
  pub readonly open: List<Text> = [],
  // Whether the latest piece had only the ending of the first open word, which was kept whole.
  pub readonly is_first_kept: Bool = false,
  // The tail is written after these words, and not after all of the settled text, since finding the
  // last letter of a Khmer or Burmese text can mean reading all of it.
  pub readonly last_settled: LastSettled = LastSettled.of(""),
}
  claim @open.size <= @keys.size
  claim if @is_first_kept { not @open.is_empty() }

  // The words that a piece is compared with end with the ones that are shown in the tail.
  claim every i, spelling in @open { @keys[@keys.size - @open.size + i] == words.key_of(spelling) }

pub fn Passage.empty() -> Passage { Passage {} }

// A passage that starts with this piece, all of which is open.
pub fn Passage.of(take piece: Words) -> Passage {
  Passage { keys: piece.keys, open: piece.spellings }
}

// Where the open words start in `keys`.
pub fn Passage.tail_start(self) -> Int { @keys.size - @open.size }

pub fn Passage.tail(self) -> Text { @spell_open(@open.size) }

// Writes out the first `count` open words.
fn Passage.spell_open(self, count: Size) -> Text {
  require count <= @open.size

  // Every letter is written, once and in order, and a piece that starts a passage is kept as given.
  claim words.letters(result) == words.letters(@open[..count].join(""))
  claim if @open.size == @keys.size and not @is_first_kept { result == @open[..count].join("") }

  // Only a word that follows text from another piece isn't written just as it was spelled.
  claim result.ends_with(@open[min(1 + Int(@is_first_kept), count)..count].join(""))

  // Those lose no punctuation but what they share with the text that really comes before them.
  claim if count > 0 {
    result.starts_with(
      if @open.size == @keys.size {
        @open[0]
      } else {
        punctuation.spell_after(@last_settled.text, @open[0])
      }
    )
  }

  claim if @is_first_kept and count > 1 {
    result.ends_with(punctuation.spell_after(@open[0], @open[1]).bytes + @open[2..count].join(""))
  }

  if count == 0 { return "" }

  // A gap marker isn't the text's punctuation, so a piece that starts like one is kept whole.
  starts_passage = @open.size == @keys.size
  first = if starts_passage {
    @open[0]
  } else {
    punctuation.spell_after(@last_settled.text, @open[0])
  }

  // A word that was kept whole and the next one also come from two pieces.
  rest = if @is_first_kept and count > 1 {
    second = punctuation.spell_after(@open[0], @open[1])
    proof respelling_keeps_letters(@open[1..count], second)
    second + @open[2..count].join("")
  } else {
    @open[1..count].join("")
  }

  proof respelling_keeps_letters(@open[..count], first)
  first + rest
}

// Gives the open words the spellings that a repeat of the latest piece has for them.
pub fn Passage.respell(edit self, piece: Words) {
  proved require not piece.keys.is_empty() and @ends_like(piece.keys)

  claim if @keys.is_empty() { identical(self, old self) }
  claim @is_respelled(old self, piece) and @is_up_to_date(piece)

  @open = if @is_first_kept {
    @open[..1] + piece.spellings.last_items(@open.size - 1)
  } else if @open.size == piece.keys.size {
    first = punctuation.keep_opening(@open[0], piece.spellings[0])
    proof words.punctuation_is_ignored(first, piece.spellings[0])
    [first] + piece.spellings[1..]
  } else {
    @last_settled.spell_rest(piece, piece.keys.size - @open.size)
  }
}

// Writes a piece where it was placed, instead of all the open words from there on. Returns the text
// of those before it, which settle.
pub fn Passage.join(edit self, piece: Words, placement: Placement) -> Text {
  proved require not piece.keys.is_empty()
  proved require match placement {
    :cut(at) | :same_word(at) | :other_word(at) => @tail_start() <= at < @keys.size
    :left_out(count) => count <= piece.keys.size
  }

  claim @is_joined(old self, piece, placement) and @has_settled(old self, piece, result)
  claim @ends_like(piece.keys) and @is_up_to_date(piece)

  tail_start = @tail_start()
  var settled = ""
  if placement is :cut(at) | :same_word(at) | :other_word(at) and at > tail_start {
    @last_settled = LastSettled.of(@spell_open(at - tail_start))

    // At a cut, the piece's first word isn't written, and nor is its sign.
    if placement is not :cut(_) { @last_settled.correct_sign(piece.spellings[0]) }
    settled = @last_settled.text
  }

  match placement {
    :cut(at) => {
      @keys.truncate(at + 1)
      @keys.extend(piece.keys[1..])
      @open = [@open[at - tail_start]] + piece.spellings[1..]
    }
    :same_word(at) | :other_word(at) => {
      first = if placement is :same_word(_) {
        punctuation.keep_opening(@open[at - tail_start], piece.spellings[0])
      } else {
        piece.spellings[0]
      }

      proof words.punctuation_is_ignored(first, piece.spellings[0])
      @keys.truncate(at)
      @keys.extend(piece.keys)
      @open = [first] + piece.spellings[1..]
    }
    :left_out(count) => {
      rest = @last_settled.spell_rest(piece, count)
      @keys.truncate(tail_start)
      @keys.extend(piece.keys[count..])
      @open = rest
    }
  }

  @is_first_kept = placement is :cut(_)
  settled
}

// Whether the open words are this piece's last ones, apart from one that was kept whole.
pub spec fn Passage.ends_like(self, piece: [Text]) -> Bool {
  @open.size <= piece.size and every i in Int(@is_first_kept)..@open.size {
    @keys[@keys.size - @open.size + i] == piece[piece.size - @open.size + i]
  }
}

// Whether the open words are already spelled as a repeat of this piece would spell them.
pub spec fn Passage.is_up_to_date(self, piece: Words) -> Bool {
  left_out = piece.keys.size - @open.size
  if left_out < 0 or piece.keys.is_empty() { return false }
  if @is_first_kept {
    @open[1..] == piece.spellings[left_out + 1..]
  } else if left_out == 0 {
    punctuation.is_spelled_as(@open[0], piece.spellings[0]) and @open[1..] == piece.spellings[1..]
  } else {
    @open == @last_settled.spell_rest(piece, left_out)
  }
}

// Whether this is `before`, with the case and punctuation that a repeat has for its open words.
pub spec fn Passage.is_respelled(self, before: Passage, piece: Words) -> Bool {
  left_out = piece.keys.size - before.open.size
  @keys == before.keys
    and @open.size == before.open.size
    and @is_first_kept == before.is_first_kept
    and @last_settled == before.last_settled
    and left_out >= 0
    and (@open == before.open or not before.is_up_to_date(piece))
    and if before.is_first_kept {
      @open[0] == before.open[0] and @open[1..] == piece.spellings[left_out + 1..]
    } else if left_out == 0 {
      @is_spelled_like(before, before.tail_start(), piece)
    } else {
      @open == before.last_settled.spell_rest(piece, left_out)
    }
}

// Whether this is `before`, with the piece written where it was placed.
pub spec fn Passage.is_joined(self, before: Passage, piece: Words, placement: Placement) -> Bool {
  if piece.keys.is_empty() { return false }
  @is_first_kept == (placement is :cut(_)) and match placement {
    :cut(at) => @tail_start() == at
      and at < before.keys.size
      and @keys == before.keys[..at + 1] + piece.keys[1..]
      and @open == [before.open[at - before.tail_start()]] + piece.spellings[1..]
    :same_word(at) => @tail_start() == at
      and @keys == before.keys[..at] + piece.keys
      and @is_spelled_like(before, at, piece)
    :other_word(at) =>
      @tail_start() == at and @keys == before.keys[..at] + piece.keys and @open == piece.spellings
    :left_out(count) => @tail_start() == before.tail_start()
      and count <= piece.keys.size
      and @keys == before.keys[..@tail_start()] + piece.keys[count..]
      and @open == before.last_settled.spell_rest(piece, count)
  }
}

// Whether `text` is just the words that left the tail's front, less a lone sign that the piece
// corrects. A sign is left open just when one was taken off them.
pub spec fn Passage.has_settled(self, before: Passage, piece: Words, text: [u8]) -> Bool {
  count = @tail_start() - before.tail_start()
  if count < 0 or count > before.open.size or piece.keys.is_empty() { return false }
  if count == 0 {
    return text.is_empty() and @last_settled == before.last_settled
  }

  written = before.spell_open(count)
  kept = if @is_first_kept {
    written
  } else {
    lone_sign.without_corrected_sign(written, piece.spellings[0])
  }

  text == kept and @last_settled.is_sign_open == (kept.size < written.size)
}

// Whether the open words are the piece's, with any punctuation that scrolled off the word at `at`.
spec fn Passage.is_spelled_like(self, before: Passage, at: Int, piece: Words) -> Bool {
  before.tail_start() <= at < before.keys.size
    and 0 < @open.size
    and @open.size == piece.spellings.size
    and @open[0] == punctuation.keep_opening(before.spelling_at(at), piece.spellings[0])
    and @open[1..] == piece.spellings[1..]
}

// The spelling of the open word whose key is keys[at].
spec fn Passage.spelling_at(self, at: Int) -> Str {
  require @tail_start() <= at < @keys.size

  @open[at - @tail_start()]
}

proof fn respelling_keeps_letters(spellings: [Text], first: Text) {
  require spellings.size > 0, words.letters(first) == words.letters(spellings[0])

  spec rest = spellings[1..].join("")
  claim spellings.join("") == spellings[0] + rest
  claim words.letters(first + rest) == words.letters(spellings.join(""))
  claim words.letters(first) + words.letters(rest) == words.letters(spellings.join(""))
}
