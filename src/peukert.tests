fn share(exponent: Exponent, load: Watts) -> Share {
  Curve { rated_watts: 1000, exponent }.share_at(load)
}

test share {
  1.2, 0       => whole
  1.2, 500     => whole
  1.2, 1000    => whole
  1.2, 2000    => 870_550
  1.2, 10_000  => 630_957
  1.5, 4000    => 500_000
  2, 4000      => 250_000
  2, max_watts => 0
  1, max_watts => whole
}

test "the search agrees with the law as it's usually written" (curve: Curve, load: Watts) {
  ratio = min(F64(curve.rated_watts) / F64(load), 1.0)
  exact = F64(whole) * ratio.pow(F64(curve.exponent.units) / 1000.0 - 1.0)
  expect -0.001 <= exact - F64(curve.share_at(load)) <= 1.001
}
