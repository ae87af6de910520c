test "only residents who cross the limit are helped" {
  before: [i16; 5] = [5500, 5500, 5499, 7000, gap]
  after: [i16; 5] = [5499, 5500, 4000, 5600, gap]
  expect brought_below(before, after, [1, 20, 300, 4000, 50_000], 5500) == 1
}
