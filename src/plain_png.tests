// The plain encoder that png.stet is compared with, which takes a whole picture a run at a time.
import crc
import cursor/low_bits
import ./png { Color }

// `pixels` has a position in the palette for each, a row at a time.
pub fn encode(pixels: [u8], width: Size, palette: [Color], chunk_size: Size) -> List<u8> {
  require width > 0, pixels.size % width == 0, palette.size <= 256

  var header = List<u8>()
  header.put_be32(u32(width))
  header.put_be32(u32(pixels.size / width))
  header.extend([8, 3, 0, 0, 0])  // A byte for each pixel, with a palette, and not interlaced.

  var colors = List<u8>()
  for color in palette { colors.extend(u32(color).be_bytes()[1..]) }

  var file: List<u8> = [0x89, 'P', 'N', 'G', '\r', '\n', 0x1a, '\n']
  add_chunk(edit file, "IHDR", header)
  add_chunk(edit file, "PLTE", colors)
  for part in compress(pixels, width).chunks(chunk_size) { add_chunk(edit file, "IDAT", part) }
  add_chunk(edit file, "IEND", "")
  file
}

fn add_chunk(edit file: List<u8>, kind: [u8], content: [u8]) {
  file.put_be32(u32(content.size))
  file.extend(kind)
  file.extend(content)
  file.put_be32(crc.crc32(crc.crc32(0, kind), content))
}

// One byte, and the most that DEFLATE can repeat it.
const longest_run = 259

// A zlib stream (RFC 1950) of one block with fixed codes (RFC 1951), and its Adler-32 sums.
type Stream { bits: low_bits.Writer, low_sum: Int = 1, high_sum: Int = 0 }

fn compress(pixels: [u8], width: Size) -> List<u8> {
  var stream = Stream { bits: low_bits.Writer.append_to([0x78, 0x01]) }
  stream.bits.put(0b011, 3)  // This is the last block, and its codes are fixed.
  for row in pixels.chunks(width) {
    stream.add_run(0, 1)  // The row has no filter.
    var at = 0
    while at < row.size {
      ahead = row[at..].first_items(longest_run)
      count = ahead.find_where(pixel => pixel != ahead[0]) else ahead.size
      stream.add_run(ahead[0], count)
      at += count
    }
  }

  stream.add_symbol(256)  // The block ends.
  checksum = u32((stream.high_sum << 16) | stream.low_sum)
  var bytes = stream.bits.finish()
  bytes.put_be32(checksum)
  bytes
}

fn Stream.add_run(edit self, byte: u8, count: Int) {
  require 1 <= count <= longest_run

  @high_sum = (@high_sum + count * @low_sum + count * (count + 1) / 2 * byte) % 65_521
  @low_sum = (@low_sum + count * byte) % 65_521
  if count < 4 {
    for _ in 0..count { @add_symbol(byte) }
  } else {
    @add_symbol(byte)
    @repeat_last_byte(count - 1)
  }
}

fn Stream.repeat_last_byte(edit self, count: Int) {
  require 3 <= count <= 258

  if count == 258 {
    @add_symbol(285)
  } else {
    extra_bits = max((count - 3).bit_width() - 3, 0)
    @add_symbol(257 + 4 * extra_bits + ((count - 3) >> extra_bits))
    @bits.put((count - 3) % (1 << extra_bits), extra_bits)
  }

  @bits.put(0, 5)  // The distance back is 1.
}

fn Stream.add_symbol(edit self, symbol: Int) {
  (code, size) = match symbol {
    0..=143 => (0x30 + symbol, 8)
    144..=255 => (0x190 + symbol - 144, 9)
    256..=279 => (symbol - 256, 7)
    else => (0xc0 + symbol - 280, 8)
  }

  // Unlike the rest of the stream, a code goes highest bit first.
  @bits.put(u16(code).reverse_bits() >> (16 - size), size)
}
