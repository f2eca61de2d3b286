// Judges samples of picks and numbers. Each allows four standard deviations unless a test says
// otherwise, and a fair sample misses that about once in 16,000. The seeds are fixed, so a test
// that passes once always does.

// Whether `count` is about this share of the draws.
pub fn is_share(count: Int, draws: Int, share: F64, deviations: F64 = 4.0) -> Bool {
  deviation = (F64(draws) * share * (1.0 - share)).sqrt()
  (F64(count) - F64(draws) * share).abs() <= deviations * deviation
}

// Whether the values have about this mean, if each was drawn with this variance.
pub fn has_mean(values: [F64], mean: F64, variance: F64) -> Bool {
  draws = F64(values.size)
  (values.sum() / draws - mean).abs() <= 4.0 * (variance / draws).sqrt()
}

expect is_share(5200, 10_000, 0.5) and not is_share(5201, 10_000, 0.5)
expect has_mean([1.0, 3.0, 1.0, 3.0], 0.0, 1.0) and not has_mean([1.0, 3.0, 1.0, 3.5], 0.0, 1.0)
