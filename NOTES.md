# Notes

## Open questions about the spec
- **Do two jobs on one road share a bill?** The spec says, with no exception, that a stretch painted
  twice is billed once. So they do: quantities are given for each road, and not for each job.
- **Is the paint of a pass that can't be placed part of "the sprayed length"?** Nobody can tell
  whether it's a repeat, so it's neither billed nor repeated, and has its own total. The sum that
  has to be exact is over the placed passes.
- **Is paint that fits no pattern billed?** It has to be, for the lengths to add up. It gets a line
  type of its own, `unrecognized`, so that someone can look at it before the invoice goes out.
- **Which bare road needs another pass?** The log has no plan of the work, so a junction looks just
  like a miss. A hole inside a recognized stretch is a gap. Other bare road between two stretches
  is listed as a break, for a person to judge.

## Rules that must always hold
1. A stretch of the same line painted twice is billed once, whichever way the truck was traveling.
2. Every millimeter that was painted and placed is billed, and bare road never is.
3. Billed and repeated lengths add up exactly to the sprayed length, in whole millimeters.
4. A pass with no known road marker is listed separately, and never placed by guesswork.
5. A new calibration changes only the distance after it, and rounding never builds up along a pass.
6. Nobody is sent back to paint what's already painted, or the space between two good dashes.
7. A damaged log is refused, and never turned into a bill.
