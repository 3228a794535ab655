test "the two notes are 0.9 Hz apart for each ring, and in unison when the tea is still" {
  // The old horns can make nine rings.
  (rings, hertz) = each((0, 0.0), (1, 0.9), (2, 1.8), (3, 2.7), (6, 5.4), (9, 8.1))
  [low, high] = pitches(rings) else panic("two horns make two notes")
  expect (high - low - hertz).abs() < 0.000001
  expect (low == high) == (rings == 0)
}
