// Finds the words in a grid's text, a batch at a time, and copies out their *heads*. A head is the
// eight bytes from a word's start, which is all that the value of most words depends on.
import masks
import cpu/simd
import cpu/simd512

// A head has a code for each byte. A digit's is `digit` plus its value, and that of a byte which
// isn't listed here is both `minus` and `point`.
pub const digit = 0x10
pub const minus = 0x20
pub const point = 0x40
pub const blank = 0x80

pub inline fn is_blank(byte: u8) -> Bool {
  (byte == ' ') | (byte == '\n') | (byte == '\r') | (byte == '\t')
}

pub inline fn code_of(byte: u8) -> u8 {
  var code: u8 = if is_blank(byte) { blank } else { minus | point }
  code = if byte == '-' { minus } else { code }
  code = if byte == '.' { point } else { code }
  if byte ^ '0' < 10 { digit | (byte & 0xf) } else { code }
}

// The codes of up to eight bytes, as they'd be at the start of a head.
pub fn codes_of(text: [u8]) -> u64 {
  require text.size <= 8

  var head: u64 = 0
  for byte in reverse text { head = (head << 8) | u64(code_of(byte)) }
  head
}

const block_size = 64
const max_blocks = 128

// A batch takes no more blocks once it has this many words.
const enough_words = 1024
pub const max_words = enough_words + block_size / 2

// How many blanks a text has to end with, so that whole blocks can be loaded.
pub const padding = 2 * block_size

type BlockCount = Int where 0 <= it <= max_blocks
pub type WordCount = Int where 0 <= it < max_words

pub type Batch {
  pub readonly count: WordCount = 0,
  pub readonly heads: [u8; 8 * max_words] = [0; 8 * max_words],
  // The codes of the four bytes after each head, which are only there after `fill_necks`.
  pub readonly necks: [u8; 4 * max_words] = [0; 4 * max_words],
  // For each block: where its words start, its bytes that are neither digits nor blanks, and how
  // many words start before it.
  blocks: BlockCount = 0,
  starts: [u64; max_blocks + 1] = [0; max_blocks + 1],
  symbols: [u64; max_blocks + 1] = [0; max_blocks + 1],
  words_before: [u16; max_blocks] = [0; max_blocks],
}

pub fn Batch.new() -> Batch { Batch {} }

// Two ways to fill a batch, with the same result.
pub type Gathering = by_loads | by_shuffles

// Shuffles are twice as quick as loads with AVX-512, and several times slower without it, so a
// short trial tells which to use.
pub fn Gathering.quickest() -> Gathering {
  text = concat(["55.3 ".repeat(enough_words), " ".repeat(padding)])
  if best_time(text, :by_shuffles) <= best_time(text, :by_loads) { :by_shuffles } else { :by_loads }
}

fn best_time(text: [u8], gathering: Gathering) -> Duration {
  var batch = Batch(), best = 1s
  for _ in 0..3 {
    start = Clock.monotonic()
    var words = 0
    while words < 16 * enough_words {
      _ = batch.fill(text, gathering)
      words += batch.count
    }

    best = min(best, Clock.monotonic() - start)
  }

  best
}

// Takes the first words of a text that ends with `padding`, and returns where the rest begin. A
// word that's longer than a whole batch is never taken.
pub fn Batch.fill(edit self, text: [u8], gathering: Gathering) -> Size {
  require text.size >= padding

  @words_before.fill(max_words)
  if gathering is :by_shuffles { @fill_by_shuffles(text) } else { @fill_by_loads(text) }
  end = @blocks * block_size
  if is_blank(text[end - 1]) { return end }
  last_start = @start_of(@count - 1)
  @count -= 1
  last_start
}

inline fn Batch.add_block(edit self, block: Int, starts: u64, symbols: u64, count: WordCount) {
  require 0 <= block < max_blocks

  @starts[block] = starts
  @symbols[block] = symbols
  @words_before[block] = u16(count)
}

simd fn Batch.fill_by_loads(edit self, text: [u8]) {
  blocks = min(text.size / block_size - 1, max_blocks)
  var block = 0, count = 0, follows_blank: u64 = 1
  while block < blocks and count < enough_words {
    bytes = text[block * block_size..(block + 2) * block_size]
    blanks = masks.bitmask_x64(lane => is_blank(bytes[lane]))
    digits = masks.bitmask_x64(lane => bytes[lane] ^ '0' < 10)
    var starts = ~blanks & ((blanks <<% 1) | follows_blank)
    follows_blank = blanks >> 63
    @add_block(block, starts, ~(blanks | digits), count)

    // Going in fours makes the number of passes easier to predict.
    found = starts.count_ones()
    edit heads = @heads[count * 8..count * 8 + 256]
    for four in 0..8 {
      for word in 0..4 {
        heads.store_le64(four * 32 + word * 8, bytes.load_le64(masks.first_set_bit(starts)))
        starts = masks.clear_first_set_bit(starts)
      }

      if starts == 0 { break }
    }

    count += found
    block += 1
  }

  (@blocks, @count) = (block, count)
  for at in 0..@count * 8 { @heads[at] = code_of(@heads[at]) }
}

type Row = [u8; block_size]

fn row_of(byte_at: fn(Int) -> u8) -> Row {
  var row: Row = [0; block_size]
  for lane in 0..block_size { row[lane] = byte_at(lane) }
  row
}

const codes: Row = row_of(byte => code_of(u8(byte)))
const lane_numbers: Row = row_of(lane => u8(lane))
const word_of_lane: Row = row_of(lane => u8(lane / 8))
const place_in_word: Row = row_of(lane => u8(lane % 8))

inline fn load_codes(text: [u8], block: Int) -> Row {
  require 0 <= block < text.size / block_size

  // Every byte from 63 up has the same code.
  var row: Row = [0; block_size]
  for lane in 0..block_size { row[lane] = min(text[block * block_size + lane], 63) }
  simd512.permute_u8x64(codes, row)
}

// The heads of eight of the words that start in `row`, at `places[first]` and on.
inline fn eight_heads(row: Row, next_row: Row, places: Row, first: u8) -> Row {
  var words = word_of_lane
  for lane in 0..block_size { words[lane] = words[lane] | first }
  var sources = simd512.permute_u8x64(places, words)
  for lane in 0..block_size { sources[lane] = sources[lane] +% place_in_word[lane] }
  simd512.permute2_u8x64(row, next_row, sources)
}

// Does the same with AVX-512, and is slow without it.
simd fn Batch.fill_by_shuffles(edit self, text: [u8]) {
  require text.size >= padding

  blocks = min(text.size / block_size - 1, max_blocks)
  var block = 0, count = 0, follows_blank: u64 = 1, row = load_codes(text, 0)
  while block < blocks and count < enough_words {
    next_row = load_codes(text, block + 1)
    blanks = masks.bitmask_x64(lane => row[lane] >= blank)
    starts = ~blanks & ((blanks <<% 1) + follows_blank)
    follows_blank = blanks >> 63
    @add_block(block, starts, masks.bitmask_x64(lane => row[lane] & (minus | point) != 0), count)

    places = simd512.compress_u8x64(lane_numbers, starts)
    found = starts.count_ones()
    edit heads = @heads[count * 8..count * 8 + 256]
    heads[..64].copy_from(eight_heads(row, next_row, places, 0))
    if found > 8 {
      heads[64..128].copy_from(eight_heads(row, next_row, places, 8))
      if found > 16 {
        heads[128..192].copy_from(eight_heads(row, next_row, places, 16))
        heads[192..].copy_from(eight_heads(row, next_row, places, 24))
      }
    }

    count += found
    block += 1
    row = next_row
  }

  (@blocks, @count) = (block, count)
}

// Takes the same text as `fill` did. It leaves the necks as they were if every head has its word's
// end.
pub simd fn Batch.fill_necks(edit self, text: [u8]) {
  simd512.enable()
  var long_words = 0
  for word in 0..@count {
    long_words += Int(@heads.load_le64(word * 8) & 0x8080_8080_8080_8080 == 0)
  }

  if long_words == 0 { return }
  for block in 0..@blocks {
    bytes = text[block * block_size..(block + 2) * block_size]
    first = Int(@words_before[block])
    edit necks = @necks[first * 4..first * 4 + 128]
    var starts = @starts[block]
    for eight in 0..4 {
      for word in 0..8 {
        necks.store_le32(eight * 32 + word * 4, bytes.load_le32(masks.first_set_bit(starts) + 8))
        starts = masks.clear_first_set_bit(starts)
      }

      if starts == 0 { break }
    }
  }

  for at in 0..@count * 4 { @necks[at] = code_of(@necks[at]) }
}

// Where one of the words starts in the text.
pub simd fn Batch.start_of(self, word: WordCount) -> Size {
  var reached: u16 = 0
  for before in @words_before {
    reached += if before <= u16(word) { 1 } else { 0 }
  }

  block = Int(reached) - 1
  start = simd.deposit_bits(u64(1) << (word - @words_before[block]), @starts[block])
  block * block_size + masks.first_set_bit(start)
}

// The bytes of a block that are in a head.
inline fn in_heads(starts: u64, earlier_starts: u64) -> u64 {
  var own = starts, spilled = earlier_starts >> 56
  for distance in [1, 2, 4] {
    own |= own <<% distance
    spilled |= spilled <<% distance
  }

  own | (spilled >> 8)
}

simd fn Batch.has_odd_tails(self) -> Bool {
  simd512.enable()
  var strays = [u64(0); 8]
  for row in 0..@blocks.ceil_div(8) {
    for lane in 0..8 {
      block = row * 8 + lane + 1
      found = @symbols[block] & ~in_heads(@starts[block], @starts[block - 1])
      strays[lane] |= if block < @blocks { found } else { 0 }
    }
  }

  var all = @symbols[0] & ~in_heads(@starts[0], 0)
  for lane in 0..8 { all |= strays[lane] }
  all != 0
}

// Passes `visit` each word that has anything but digits after its head.
pub inline fn Batch.each_odd_tail(self, visit: fn(WordCount)) {
  if not @has_odd_tails() { return }
  var carried: u64 = 0
  for block in reverse 0..@blocks {
    starts = @starts[block]
    covered = in_heads(starts, if block > 0 { @starts[block - 1] } else { 0 })
    var strays = carried | (@symbols[block] & ~covered)
    carried = 0
    while strays != 0 {
      earlier = starts & (u64.max_value() >> strays.leading_zeros())
      if earlier == 0 {
        carried = 1 << 63
        break
      }

      word = Int(@words_before[block]) + earlier.count_ones() - 1
      if word < @count { visit(word) }
      strays &= u64.max_value() >> 1 >> earlier.leading_zeros()
    }
  }
}
