// Rounds the results of float sums for showing and comparing.

// Round inputs often give a result that's exactly a half, and the sums can leave it just to either
// side. These allow for that, and are far less than anything that's shown. An average's error grows
// with the most that it could be, and has been measured at up to 1.5e-14 of that. In odds, it's
// been up to 4e-10 of a tenth of a percent, after a test of 1,000 seeds that all did the same.
const least_noise = 5e-10
const noise_share = 1e-13

// Returns the nearest whole number to a result that could have been anything from 0 to `most`. A
// half goes up, so that equal results are shown alike.
pub fn nearest(value: F64, most: Size) -> F64 {
  (value + max(least_noise, noise_share * F64(most))).round()
}
