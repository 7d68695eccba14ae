// Rounds the results of float sums for showing and comparing.

// Round inputs often give a result that's exactly a half, and the sums can leave it just to either
// side. This is more than that error, and far less than anything that's shown.
const noise = 5e-10

// Returns the nearest whole number. A half goes up, so that equal results are shown alike.
pub fn nearest(value: F64) -> F64 { (value + noise).round() }
