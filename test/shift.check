== Route 9 (meters) ==

Quantities
  color   type    as planned  wrong type  unplanned
  white   solid     1146.000       0.000      0.000
  yellow  broken      93.000       0.000      0.000
  yellow  solid      201.000       0.000      0.000
  1440.000 as planned + 0.000 wrong type + 0.000 unplanned = 1440.000 billed

Plan
  line        color   type        from        to  as planned  wrong type
  north edge  white   solid   1000.000  1600.000     596.000       0.000
  center      yellow  solid   1000.000  1201.000     201.000       0.000
  center      yellow  broken  1201.000  1600.000      93.000       0.000
  south edge  white   solid   1000.000  1270.000     270.000       0.000
  south edge  white   solid   1320.000  1600.000     280.000       0.000

Paint that differs from the plan: none

Gaps that need another pass
  line        color   type        from        to  to paint
  north edge  white   solid   1440.000  1444.000     4.000
  center      yellow  broken  1402.000  1417.000     6.000
  Passes that weren't placed may have painted some of these.

Passes not placed or billed
  job      pass  heading  reason                by wheel
  Tuesday  2     up       no known road marker    30.000
