import ./helpers { outcome }

test "a result with no unit named is in SI" {
  expect outcome("show 1 [inH2O]\nshow sqrt(4 [cm])\nshow 1 [ft] / 1 [in]")
    == "1 [inH2O] = 249.089 [Pa]\nsqrt(4 [cm]) = 0.2 [m^(1/2)]\n1 [ft] / 1 [in] = 12"
}

test "a schedule is printed in its place, with its rows as written" {
  expect outcome("""
    show 1
    show t: x in [mm], n, x, x in [ km ]
    show 2
    table t: n, x
      trunk from Δ: -1234567, 1 [ft]
      Δ: 0.5, 2 [m]
      风量: 3, 0 [m]
    end
    """)
    == """
      1 = 1
      t      x [mm]             n   x [m]   x [ km ]
      trunk   304.8  -1.23457e+06  0.3048  0.0003048
      Δ        2000           0.5       2      0.002
      风量        0             3       0          0
      2 = 2
      """
}
