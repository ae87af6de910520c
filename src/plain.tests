// The plain calculation that the vector code is compared with. It's written from the definition of
// Lden, in F64 decibels, and calls nothing of the program's.

// Each list has the day, the evening and the night.
pub fn daily_level(decibels: [F64], hours: [Int], penalties: [F64]) -> F64 {
  var total = 0.0
  for period in 0..3 {
    total += F64(hours[period]) * F64(10.0).pow((decibels[period] + penalties[period]) / 10.0)
  }

  10.0 * (total / 24.0).log10()
}

pub fn combined_level(decibels: [F64]) -> F64 {
  10.0 * decibels.sum(level => F64(10.0).pow(level / 10.0)).log10()
}
