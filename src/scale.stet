// Rescales each nutrient to run from 0 to 1 across the field, or else the one with the largest
// numbers would decide the classes alone. A rescaled mix is called a point.
import ./rounding
import ./soil { Mix }

// A nutrient that doesn't vary has no span, and becomes 0.
// `total_tolerance` is the three nutrients' tolerances, rescaled and added up.
pub type Scale { low: Mix, span: Mix, pub readonly total_tolerance: F64 }

pub fn Scale.of(mixes: [Mix]) -> Scale {
  var low = mixes[0], high = mixes[0]
  for mix in mixes {
    low = low.combine(mix, (a, b) => min(a, b))
    high = high.combine(mix, (a, b) => max(a, b))
  }

  span = high.combine(low, (a, b) => if a - b > rounding.tolerance(a) { a - b } else { 0.0 })
  total_tolerance =
    high.combine(span, (level, whole) => share(rounding.tolerance(level), whole)).total()
  Scale { low, span, total_tolerance }
}

pub fn Scale.point(self, mix: Mix) -> Mix { (mix - @low).combine(@span, share) }

fn share(amount: F64, span: F64) -> F64 {
  if span > 0.0 { amount / span } else { 0.0 }
}
