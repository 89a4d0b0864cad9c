== Route 9 (meters) ==

Quantities
  color   type      billed  repeated
  white   solid   1146.000    29.000
  yellow  broken    93.000     0.000
  yellow  solid    201.000   100.000
  1440.000 billed + 129.000 repeated = 1569.000 sprayed

Stretches
  line        color   type        from        to   billed  repeated
  north edge  white   solid   1000.000  1600.000  596.000     9.000
  center      yellow  solid   1000.000  1201.000  201.000   100.000
  center      yellow  broken  1210.000  1597.000   93.000     0.000
  south edge  white   solid   1000.000  1270.000  270.000     0.000
  south edge  white   solid   1320.000  1600.000  280.000    20.000

Gaps that need another pass
  line        color   type        from        to  to paint
  north edge  white   solid   1440.000  1444.000     4.000
  center      yellow  broken  1402.000  1417.000     6.000

Breaks to check against the plan
  line        color      from        to  length
  south edge  white  1270.000  1320.000  50.000

Passes placed
  job      pass  heading  by wheel  sprayed
  Monday   1     up        884.000  884.000
  Monday   2     down      570.000  570.000
  Tuesday  1     down      115.000  115.000

Passes not placed or billed
  job      pass  heading  reason                by wheel
  Tuesday  2     up       no known road marker    30.000
