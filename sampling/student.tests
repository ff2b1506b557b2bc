// These came from integrating the density to 40 digits.
test "t is good to seven digits, at the levels 0.5, 0.8, 0.95 and 0.9999" {
  (freedom, expected) = each(
    (1.0, [1.0, 3.077683537, 12.70620474, 6366.197671]),
    (1.16955, [0.9419122799, 2.644423667, 9.082778802, 1853.58473]),
    (2.0, [0.8164965809, 1.885618083, 4.30265273, 99.99249984]),
    (2.5, [0.785013683, 1.730250929, 3.574654842, 46.02421525]),
    (7.0, [0.7111417781, 1.414923928, 2.364624252, 7.884584262]),
    (15.1, [0.6910840049, 1.340196801, 2.130220781, 5.227785261]),
    (30.0, [0.6827556933, 1.310415025, 2.042272456, 4.482417175]),
    (999.5, [0.6747352874, 1.282399146, 1.96234027, 3.906351645]),
    (1001.0, [0.6747349194, 1.282397875, 1.962336705, 3.906327944]),
    (1e6, [0.6744899955, 1.281552412, 1.959966357, 3.890607582]),
    (9e18, [0.6744897502, 1.281551566, 1.959963985, 3.890591886]),
  )

  for i, level in [0.5, 0.8, 0.95, 0.9999] {
    expect (two_sided_t(level, freedom) / expected[i]).is_near(1.0, 5e-8)
  }
}

test "t falls as the degrees of freedom grow" {
  level = each(0.5, 0.9, 0.9999)
  ts = List.filled_by(1200, i => two_sided_t(level, 1.01.powi(i)))
  expect every i in 1..ts.size { ts[i] < ts[i - 1] }
}
