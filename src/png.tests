import random
import ./plain_png

test "strips join into the file that the plain encoder makes" (seed: u32, chunk_size: u8) {
  var rng = random.new(seed), pixels = List<u8>()
  (width, height) = ([1, 2, 63, 64, 65, 128, 259, 260, 1100][rng.below(9)], 1 + rng.below(9))
  longest = [2, 6, 900][rng.below(3)]
  while pixels.size < width * height { pixels.grow_by(1 + rng.below(longest), u8(rng.below(256))) }
  pixels.truncate(width * height)

  var encoder = Encoder(width, height, [0xff_0000], Int(chunk_size) + 1)
  var patches = List<Patch>(), buffer = List<u8>.filled(100, 0xff), file = List<u8>()
  for rows in pixels.chunks(width * (1 + rng.below(height))) {
    encoder.add(Strip(rows, width, edit buffer))
    if rng.below(2) == 0 { patches.push(encoder.take_ready()) }
  }

  for Patch { at, bytes } in patches + encoder.finish() {
    file.grow_to(at + bytes.size, 0)
    file[at..at + bytes.size].copy_from(bytes)
  }

  expect file == plain_png.encode(pixels, width, [0xff_0000], Int(chunk_size) + 1)
}
