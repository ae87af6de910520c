// Writes a PNG picture that has a palette. A map is mostly runs of one color, so those are all that
// it compresses. Strips of rows are compressed by themselves, on any core, and then joined.
import crc
import masks
import cpu/simd512
import cursor/low_bits

// Such as 0xff0000 for red.
pub type Color = Int where 0 <= it <= 0xff_ffff

// The picture's data is a zlib stream (RFC 1950) of one block with fixed codes (RFC 1951).
data Code { bits: u32, size: u8 } where size <= 32

fn symbol_code(symbol: Int) -> Code {
  (code, size) = match symbol {
    0..=143 => (0x30 + symbol, 8)
    144..=255 => (0x190 + symbol - 144, 9)
    256..=279 => (symbol - 256, 7)
    else => (0xc0 + symbol - 280, 8)
  }

  // Unlike the rest of the stream, a code goes highest bit first.
  Code { bits: u16(code).reverse_bits() >> (16 - size), size: u8(size) }
}

// Repeats the last byte. The code ends with five zeros, which say that the distance back is 1.
fn repeat_code(count: Int) -> Code {
  require 3 <= count <= 258

  extra_size = if count == 258 { 0 } else { max((count - 3).bit_width() - 3, 0) }
  length =
    symbol_code(if count == 258 { 285 } else { 257 + 4 * extra_size + ((count - 3) >> extra_size) })
  extra = u32((count - 3) % (1 << extra_size))
  Code { bits: length.bits | (extra << length.size), size: length.size + u8(extra_size) + 5 }
}

// One byte, and the most that DEFLATE can repeat it.
const longest_run = 259

const byte_codes: List<Code> = List.filled_by(256, byte => symbol_code(byte))
const repeat_codes: List<Code> = List.filled_by(longest_run, count => repeat_code(max(count, 3)))

const adler_modulus = 65_521

// Some compressed rows. `size` counts their bytes before that, and the Adler-32 sums start from 0.
pub type Strip { bytes: List<u8>, bit_count: Size, size: Size, low_sum: Int, high_sum: Int }

// `pixels` has a position in the palette for each, a row at a time. `buffer` is scratch space.
pub simd fn Strip.new(pixels: [u8], width: Size, edit buffer: List<u8>) -> Strip {
  require width > 0, pixels.size % width == 0

  simd512.enable()
  size = pixels.size + pixels.size / width
  buffer.grow_to(size + size / 8 + 16, 0)
  edit out = buffer[..]
  var at = 0, word: u64 = 0, waiting = 0, low_sum = 0, high_sum = 0
  each_run(pixels, width, (byte, count) => {
    high_sum += count * low_sum + ((count * (count + 1)) >> 1) * byte
    low_sum += count * byte
    if high_sum > 1 << 30 {
      (low_sum, high_sum) = (low_sum % adler_modulus, high_sum % adler_modulus)
    }

    (bits, bit_count) = run_code(byte, count)
    low_bits.add_bits(edit word, edit waiting, bits, bit_count)
    low_bits.flush_bytes(edit out, edit at, edit word, edit waiting)
  })

  Strip { bytes: copy out[..at + 8], bit_count: at * 8 + waiting, size, low_sum, high_sum }
}

// A run of under four is spelled out. Only the given number of the bits count.
inline fn run_code(byte: u8, count: Int) -> (u64, Int) {
  require 1 <= count <= longest_run

  (first, repeat) = (byte_codes[byte], repeat_codes[count - 1])
  twice = u64(first.bits) | (u64(first.bits) << first.size)
  rest = if count < 4 { twice } else { u64(repeat.bits) }
  rest_size = if count < 4 { (count - 1) * first.size } else { Int(repeat.size) }
  (u64(first.bits) | (rest <<% first.size), first.size + rest_size)
}

inline fn each_run(pixels: [u8], width: Size, visit: fn(u8, Int)) {
  for row in pixels.chunks(width) {
    visit(0, 1)  // The row has no filter.
    var start = 0
    for block in 0..row.size by 64 {
      var ends = run_ends(row[block..])
      while ends != 0 {
        end = block + masks.first_set_bit(ends) + 1
        while end - start > longest_run {
          visit(row[start], longest_run)
          start += longest_run
        }

        visit(row[start], end - start)
        start = end
        ends = masks.clear_first_set_bit(ends)
      }
    }
  }
}

// Which of the first 64 pixels are the last of a run.
inline fn run_ends(pixels: [u8]) -> u64 {
  require pixels.size > 0

  if pixels.size > 64 {
    return masks.bitmask_x64(lane => pixels[lane] != pixels[lane + 1])
  }

  var ends = u64(1) << (pixels.size - 1)
  for at in 0..pixels.size - 1 { ends |= u64(Int(pixels[at] != pixels[at + 1])) << at }
  ends
}

// Makes a file from its strips. The data goes in chunks, each of which starts with its size. That's
// written as `chunk_size`, so the last one has to be corrected.
pub type Encoder {
  chunk_size: Size where it > 0,
  // Bytes of the file that are ready, and how many were taken before them.
  pub readonly ready: List<u8>,
  taken: Size = 0,
  // Where the open chunk starts, its size so far, and its checksum.
  chunk_start: Size = 0,
  filled: Size = 0,
  checksum: u32 = 0,
  // The bits that aren't in a chunk yet.
  word: u64,
  waiting: Int,
  low_sum: Int = 1,
  high_sum: Int = 0,
}

pub fn Encoder.new(
  width: Size,
  height: Size,
  palette: [Color],
  chunk_size: Size = 1 << 20,
) -> Encoder {
  require palette.size <= 256

  var header = List<u8>()
  header.put_be32(u32(width))
  header.put_be32(u32(height))
  header.extend([8, 3, 0, 0, 0])  // A byte for each pixel, with a palette, and not interlaced.

  var colors = List<u8>()
  for color in palette { colors.extend(u32(color).be_bytes()[1..]) }

  var ready: List<u8> = [0x89, 'P', 'N', 'G', '\r', '\n', 0x1a, '\n']
  add_chunk(edit ready, "IHDR", header)
  add_chunk(edit ready, "PLTE", colors)

  // The three bits say that this is the last block, and that its codes are fixed.
  var encoder = Encoder { chunk_size, ready, word: 0b011, waiting: 3 }
  encoder.open_chunk()
  encoder.add_data([0x78, 0x01])
  encoder
}

fn add_chunk(edit file: List<u8>, kind: [u8], content: [u8]) {
  file.put_be32(u32(content.size))
  file.extend(kind)
  file.extend(content)
  file.put_be32(crc.crc32(crc.crc32(0, kind), content))
}

fn Encoder.open_chunk(edit self) {
  (@chunk_start, @filled, @checksum) = (@taken + @ready.size, 0, crc.crc32(0, "IDAT"))
  @ready.put_be32(u32(@chunk_size))
  @ready.extend("IDAT")
}

fn Encoder.add_data(edit self, bytes: [u8]) {
  var at = 0
  while at < bytes.size {
    if @filled == @chunk_size {
      @ready.put_be32(@checksum)
      @open_chunk()
    }

    part = bytes[at..].first_items(@chunk_size - @filled)
    @ready.extend(part)
    @checksum = crc.crc32(@checksum, part)
    @filled += part.size
    at += part.size
  }
}

pub fn Encoder.add(edit self, strip: Strip) {
  @high_sum = (@high_sum + strip.size % adler_modulus * @low_sum + strip.high_sum) % adler_modulus
  @low_sum = (@low_sum + strip.low_sum) % adler_modulus
  var bytes = List<u8>()
  bytes.reserve(strip.bytes.size)
  for at in 0..strip.bit_count by 32 {
    bits = u64(strip.bytes.load_le32(at / 8))
    low_bits.append(edit bytes, edit @word, edit @waiting, bits, min(strip.bit_count - at, 32))
  }

  @add_data(bytes)
}

// Bytes to write at a place in the file.
pub data Patch { at: Size, bytes: List<u8> }

pub fn Encoder.take_ready(edit self) -> Patch {
  at = @taken
  @taken += @ready.size
  Patch { at, bytes: @ready.take() }
}

// Returns the rest of the file, and then the correction.
pub fn Encoder.finish(edit self) -> List<Patch> {
  var bytes = List<u8>()
  block_end = symbol_code(256)
  low_bits.append(edit bytes, edit @word, edit @waiting, block_end.bits, block_end.size)
  low_bits.pad(edit bytes, edit @word, edit @waiting)
  bytes.put_be32(u32((@high_sum << 16) | @low_sum))
  @add_data(bytes)
  @ready.put_be32(@checksum)
  add_chunk(edit @ready, "IEND", "")
  [@take_ready(), Patch { at: @chunk_start, bytes: copy u32(@filled).be_bytes()[..] }]
}
