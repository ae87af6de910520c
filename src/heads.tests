import random

// Each text has words of up to some length, and more or fewer bytes that aren't digits.
fn random_text(seed: u32) -> List<u8> {
  var rng = random.new(seed), text = List<u8>()
  longest = [1, 3, 9, 30, 200, 9000][rng.below(6)]
  rarity = [2, 30, 5000][rng.below(3)]
  size = [1, 200, 9000][rng.below(3)]
  while text.size < size {
    for _ in 0..1 + rng.below(longest) {
      choices: [u8] = if rng.below(rarity) == 0 { "-.e/:?\u{1}\u{b0}" } else { "0123456789" }
      text.push(choices[rng.below(choices.size)])
    }

    text.extend(if rng.below(20) > 0 { " " } else { ["\r\n", "\t"][rng.below(2)] })
  }

  text.grow_by(padding, ' ')
  text
}

test "a batch has the first words, with their heads and odd tails" (seed: u32) {
  text = random_text(seed)
  gathering = each(Gathering.all)
  var batch = Batch()
  _ = batch.fill(random_text(~seed), gathering)
  end = batch.fill(text, gathering)
  expect end == 0 or is_blank(text[end - 1])

  var count = 0, start = 0, odd = List<Int>()
  for at, byte in text[..end] {
    if is_blank(byte) { continue }
    if at == 0 or is_blank(text[at - 1]) {
      expect batch.start_of(count) == at
      expect batch.heads[count * 8..][..8] == text[at..at + 8].map(it => code_of(it))
      (count, start) = (count + 1, at)
    }

    if at >= start + 8 and not byte.is_digit() { odd.push_unique(count - 1) }
  }

  var visited = List<Int>()
  batch.each_odd_tail(word => visited.push(word))
  expect (batch.count, visited.sorted()) == (count, odd)
}

expect "09-. \n/:".bytes.map(it => code_of(it)) == [0x10, 0x19, 0x20, 0x40, 0x80, 0x80, 0x60, 0x60]
