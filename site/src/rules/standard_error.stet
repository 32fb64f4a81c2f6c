// How far ordinary scatter could take a shift. A `variance` is the shift's, as a multiple of one
// wafer's.
import ./limits { Limits }
import ./standard { Standard }
import ./wafer { Nm }

// From one wafer to another, each has its own scatter.
pub const variance_between = 2.0

// The usual figures are means of a few wafers too, so they add an error of their own.
pub fn variance_from_usual(count: Size, standard: Standard) -> F64 {
  1.0 / F64(count) + 1.0 / F64(standard.learned_from.size)
}

pub fn two_errors(limits: Limits, variance: F64) -> Nm {
  deviation = F64(limits.reach) / 3.0
  Nm.from_float(2.0 * deviation * variance.sqrt(), :half_even)
    else panic("it's less than the reach")
}

// The reach is three deviations already. Dividing it by three and multiplying back would tip some
// ties the wrong way.
pub fn three_errors(limits: Limits, variance: F64) -> Nm {
  Nm.from_float(F64(limits.reach) * variance.sqrt(), :half_even)
    else panic("it's about the size of the reach")
}
