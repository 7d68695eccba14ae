// Allows for the rounding of floats, and nothing more.
pub fn is_close(actual: F64, expected: F64) -> Bool {
  (actual - expected).abs() <= 1e-11 * max(1.0, expected.abs())
}
