# Notes

No question about the spec is open. README.md explains the words that are used here.

## Rules that must always hold
1. A stretch of the same line painted twice is billed once, whichever way the truck was traveling and
   whichever jobs painted it. The first placed pass in the log is billed, and for any other it's
   repeated. So for each color and type, the jobs' rows add up to that of Quantities.
2. Every millimeter that was painted and placed is billed, even if it fits no pattern. Bare road never
   is, so a dashed line is billed for its paint and not its spaces.
3. Billed and repeated lengths add up exactly to what the placed passes sprayed, in whole millimeters,
   in total and for each job.
4. A pass with no known road marker is listed separately, and never placed by guesswork.
5. A new calibration changes only the wheel's distance after it, and rounding never builds up.
6. Nobody is sent to paint what shouldn't be painted:
   - No gap or break has a millimeter of its line's placed paint in it.
   - No gap from `check` has a millimeter that's outside the plan.
   - No gap is in the space between two good dashes of one stretch, or in a coat's spaces on a line
     that rule 8 covers. The only exception is that `check` can list a wholly bare row of the plan,
     even in such a space.
7. A damaged log is refused, and never turned into a bill. One impossible event refuses all of it.
8. A line whose every coat is flawless runs of one dashed pattern is billed wholly as that
   pattern, however the coats are offset, headed or ordered. A coat isn't flawless if it leaves
   another pattern's space between two runs.
9. Dashes laid within the tolerance keep their type when whole ones are missed, if two in a row
   remain, no hole exceeds `max_gap_mm`, and they don't look like another dashed pattern.
10. A line that's repainted after backing up gets the same quantities, stretches, gaps and breaks as
    if each coat had been laid, in the same place, by a pass of its own. The order of the coats never
    changes any of those.
11. In `report`, every hole in a dashed stretch that's longer than one and a half spaces has a gap or
    is a break, never both.
12. Every billed millimeter is exactly one of as planned, wrong type and unplanned, so they add up
    to what `report` bills.
13. Reordering the plan's rows, or splitting one in two, changes only the Plan tables.
14. Blank rows and unused columns never change what's billed or listed. So a row of a plan or of
    patterns that has text only in unused columns is ignored.

## Other rules

### Placing
- The paint of a pass that's set aside is neither billed nor repeated, since nobody can tell which it
  is. It isn't part of the sprayed length either.
- The wheel is read to the nearest millimeter. An exact half goes the way that the truck faces.
- Between two known markers, the wheel's distances are scaled to meet both, which changes the
  sprayed length. Elsewhere the wheel alone measures. That places the truck. A gun is its whole
  setback behind it, which is never scaled.
- A scaled distance from the marker behind is rounded to the nearest millimeter, or on a tie to even.
- A pass is set aside if its wheel and two neighboring markers differ by more than 1 m plus 2% of the
  distance by wheel. A marker that the road doesn't list is ignored.
- A pass's markers are taken from the rearmost on the wheel. One that isn't beyond the last one used,
  on both the wheel and the road, is checked against it and then left out, as when it's seen twice.
- Paint before a road's zero point has a negative position.

### Billing
- A third layer of paint counts as repeated again. So does paint laid while backing over the same line.
- A job has a row for paint that's all repeated, with 0.000 billed. A job with no placed paint has
  no rows, but its pass still counts for its place and spelling in "All roads".

### Line types
- One pulse the other way ends a leg. A leg's paint and a coat's far end are taken as they're placed
  on the road, after scaling and setbacks, from all the guns on that line.
- It takes two dashes in a row to recognize a pattern. Where patterns compete for a dash, the longer
  run wins, then the shorter cycle, then the earlier row. A run of dashes wins over the solid pattern.
- A lone dash joins the stretch beside it if only whole dashes are missing between them, and the
  mark at that end of the stretch has a dash's length too. A hole lacks just n whole dashes if it's
  within 2n + 1 tolerances of n dashes plus n + 1 spaces, and is at most `max_gap_mm`.
- An interruption of up to `max_gap_mm` is billed as the pattern on both sides, if none of its paint
  is recognized as another. A mark in a dashed line that's long enough to be solid is solid.
- Unrecognized marks are one stretch until a hole is longer than every pattern's `max_gap_mm`.

### Gaps and breaks
- A gap in a dashed line runs from the first missing paint to the last, in step with the upper end
  of the good mark below it. A missing dash has to leave half a space before the next good mark.
  If known dashes make both ends of the hole, it's enough to leave that in the shorter of their own
  coats' holes, as long as that's at most a space longer than the one on the road.
- Bare road between two stretches is a break if it's longer than the space plus the tolerance of both.
  A dashed stretch of only one mark allows no hole beside it, and nor does an unrecognized stretch.
- A hole inside an unrecognized stretch is a break if it's longer than `paint_mm` plus `space_mm` of
  every pattern, including the solid one.
- A line's breaks are in order of position.
- `report` lists nothing before a line's first paint or after its last.

### Checking against a plan
- A hole that has one of the report's gaps anywhere in it isn't covered by `check`'s second rule for
  gaps, even if that gap is outside the row.
- The hole where one dashed pattern changes to another is in neither stretch, so `check` judges it by
  its row alone. If a `dotted` row begins right at the end of the last `broken` dash, and its first
  dot is 9 m on, those 9 m are a gap.
- For a log with no roads, `check` prints just "Not in this log", or if the plan has no rows either,
  says that the log has no roads.

### Files and exit codes
- A plan's position has no exponent, and no fourth decimal, even a 0. Exactly 10,000 km is allowed.
- A plan's names have to be ones that FORMAT.md allows. Types match as roads and lines do, and
  `unrecognized` is an unknown type.
- A plan needs its header even if it has no rows.
- A row that isn't blank needs a cell for every column, and a stray quote is refused in any column.
- No name may have one of the 128 private-use characters from U+10FE80.
- Gaps, passes that are set aside, paint that differs from the plan and rows that aren't in the log
  all leave the exit code at 0.
- `sample` never replaces a file.
