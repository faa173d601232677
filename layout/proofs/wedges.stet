// Lemmas about what a reach does to wedges.

part of wedges

pub proof fn only_outermost_ends(own: Polar, labels: [Polar], options: Options) {
  spec plain = wedge_of(own, labels, Options { ..options, reach: none })
  claim identical(
    wedge_of(own, labels, options),
    if options.reach is some(reach) and not labels.any(other => other.radius > own.radius) {
      Wedge { ..plain, outer: own.radius + reach }
    } else {
      plain
    },
  )
}

pub proof fn rings_share_no_distance(
  near: Polar,
  far: Polar,
  labels: [Polar],
  options: Options,
  distance: F64,
) {
  require near.radius < far.radius
  require labels.any(each => each.radius == near.radius),
    labels.any(each => each.radius == far.radius)

  claim not (wedge_of(far, labels, options).inner
    < distance
    <= wedge_of(near, labels, options).outer)

  inside = labels.filter(other => other.radius < far.radius).max_by(other => other.radius)
  outside = labels.filter(other => other.radius > near.radius).min_by(other => other.radius)
  prove inside is not none and outside is not none
  if inside is some(last) and outside is some(next) {
    prove near.radius <= last.radius
    prove next.radius <= far.radius
    halfway_rises(near.radius, next.radius, last.radius, far.radius)
  }
}

proof fn halfway_rises(a: F64, b: F64, c: F64, d: F64) {
  require a <= c, b <= d

  claim not ((c + d) / 2.0 < (a + b) / 2.0)

  sum_rises(a, c, b)  // From a + b up to c + b.
  sum_rises(b, d, c)  // And from there up to c + d.

  // The middle sum is only NaN if it adds opposite infinities.
  prove if (c + b).is_nan() { not (a + b > -F64.infinity() and c + d < F64.infinity()) }
}

proof fn sum_rises(low: F64, high: F64, x: F64) {
  require low <= high

  claim not (high + x < low + x) and not (x + high < x + low)
}
