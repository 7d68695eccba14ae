// Averages as people read them.
import ./rounding

// An average to the nearest tenth of a hole or a seed.
pub data Average { tenths: Int }

// Rounds a mean that could have been anything from 0 to `most`.
pub fn Average.of_mean(mean: F64, most: Size) -> Average {
  claim is_nearest(result, mean, most)

  tenths = rounding.nearest(mean * 10.0, most: 10 * most).to_int()
    else panic("a mean is no more than the seeds in the jar")
  Average { tenths }
}

// The first two allowances are for a mean that counts as a half. The third is for one that's too
// large for a float to hold its tenths.
pub spec fn is_nearest(shown: Average, mean: F64, most: Int) -> Bool {
  (F64(shown.tenths) - 10.0 * mean).abs() <= 0.5 + 1e-9 + 1.1e-12 * F64(most) + 1e-14 * mean.abs()
}

pub fn Average.text(self) -> Text { "{(@tenths / 10).with_commas()}.{@tenths % 10}" }
