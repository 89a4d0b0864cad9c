# Reviews

## 2027-01-08, at 3af26a2

No wrong sum, panic or slow run was found. One small bug was.

**Tried** on the built program:
- The 24 examples and the ticket's 8 cases, which all match.
- 40,000 random roads, with random patterns, reversals, setbacks, calibrations, markers and plans.
  The tables by job, the Plan table and `check`'s gaps match a separate model that counts
  millimeters, given the program's own stretches and report gaps. Reversing the passes, and shuffling
  and splitting the plan's rows, changed nothing that it shouldn't.
- 20,000 lines of flawless coats, for rules 8 and 9, and about 35 flawed lines drawn by hand.
- Odd CSV, numbers and names, two logs joined, links, pipes, a full disk and the farthest positions.
- The longest highway, 300,000 passes or reversals, 100,000 roads, lines or rows, and 65,536 markers.
  The slowest run took 1.1 s.

### Bugs

**1. A plan is refused for a blank row that has a space in it, or for columns that it doesn't use.**
This is minor, since the refusal is loud. Run `check` on the sample shift and patterns, with a plan
that has the header and a sound row, and then:

| The plan also has | `check` exits 1, and says |
|-|-|
| A line with just a space or a tab | `a row has a different number of cells than the header, on line 3` |
| The line `" , , , , "`, without the quotes | `road: isn't valid, on line 3` |
| Two more columns, both headed `note` | `two columns have the same name, on line 1` |

Each should print what it does without them, as NOTES.md says that "other columns and blank rows are
ignored". An empty line and `,,,,` are ignored, and so are spaces around any other cell. The patterns
file is refused for a line with one space too.

### For the owner to decide

These follow the written rules, but could hurt. All use the sample patterns, and positions are meters.

1. **Where jobs overlap, their order in the log decides who's paid.** Monday paints nine `broken`
   dashes from 0, and Tuesday paints solid over 0 to 99. Monday is billed 27 m of `solid`, and Tuesday
   72 m. With the jobs the other way round in the file, Tuesday gets 99 m and Monday nothing. The
   ticket, read literally, bills 27 m and 99 m. This is the first question in NOTES.md.
2. **A slightly flawed second coat makes good dashes solid.** Five flawless `broken` dashes from 0 are
   repainted from 1.9 with dashes of 3.2 m, which is 50 mm over the tolerance. `report` bills 25.5 m
   of `solid`, and lists the four spaces as gaps, which would close a passing zone. `check` lists no
   gaps. Two guns on one line, 2.1 m apart, do the same in one flawless pass.
3. **Short dashes aren't listed to repaint.** In a `broken` line, the six dashes from 48 are 1 m long,
   so 12 m of paint is missing. They're `unrecognized`. Neither command lists a gap, and `report` has
   only a break from 109 to 120. A last dash of 0.5 m gets neither a gap nor a break.
4. **`check` can drop a gap that `report` lists.** A `broken` line from 0 lacks its dash at 36 to 39.
   With a row from 0 to 38, `check` says "none", though 2 m of that dash was ordered.
5. **`report` hides most of a sputtering solid line.** From 100 to 222 there's just a 0.1 m speck
   after every 11 m. It lists two breaks of 11 m, and not the other 99 m of bare road. `check` does.
6. **A line that's repainted in another pattern can keep the old one's price.** Five `broken` dashes
   from 1, over a `dotted` line from 0 to 58.2, are all billed as `dotted`.
7. **The limits in README.md are real.** The owner has accepted them, and these are their sizes:
   - Two coats 2.1 m out of step, which both roll back 10 mm in each dash, read as solid with gaps.
   - Two coats 6 m out of step, which miss different dashes, leave 15 m bare and unlisted.
   - Two old dashes in a 33 m hole of a solid line hide it from `report`, but not from `check`.
   - A dash that leaves two 0.6 m ends is billed as `dotted`, and neither command lists a gap.
   - A calibration that's 2% long from 400 m into a kilometer bills the first 400 m as 395.257 m.
   - A marker that's seen again 1 m on leaves the paint after it 1 m out.
