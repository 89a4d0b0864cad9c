# Reviews

## 2027-01-08, at 3af26a2

No wrong sum, panic or slow run was found. One small bug was.

**Tried** on the built program:
- The 24 examples and the ticket's 8 cases, which all match.
- 40,000 random roads, with random patterns, reversals, setbacks, calibrations, markers and plans.
  The tables by job, the Plan table and `check`'s gaps match a separate model that counts
  millimeters, given the program's own stretches and report gaps. Reversing the passes, and shuffling
  and splitting the plan's rows, changed nothing that it shouldn't.
- 20,000 lines of flawless coats, for rules 8 and 9, and about 35 flawed lines drawn by hand.
- Odd CSV, numbers and names, two logs joined, links, pipes, a full disk and the farthest positions.
- The longest highway, 300,000 passes or reversals, 100,000 roads, lines or rows, and 65,536 markers.
  The slowest run took 1.1 s.

### Bugs

**1. A plan is refused for a blank row that has a space in it, or for columns that it doesn't use.**
This is minor, since the refusal is loud. Run `check` on the sample shift and patterns, with a plan
that has the header and a sound row, and then:

| The plan also has | `check` exits 1, and says |
|-|-|
| A line with just a space or a tab | `a row has a different number of cells than the header, on line 3` |
| The line `" , , , , "`, without the quotes | `road: isn't valid, on line 3` |
| Two more columns, both headed `note` | `two columns have the same name, on line 1` |

Each should print what it does without them, as NOTES.md says that "other columns and blank rows are
ignored". An empty line and `,,,,` are ignored, and so are spaces around any other cell. The patterns
file is refused for a line with one space too.

### For the owner to decide

These follow the written rules, but could hurt. All use the sample patterns, and positions are meters.

1. **Where jobs overlap, their order in the log decides who's paid.** Monday paints nine `broken`
   dashes from 0, and Tuesday paints solid over 0 to 99. Monday is billed 27 m of `solid`, and Tuesday
   72 m. With the jobs the other way round in the file, Tuesday gets 99 m and Monday nothing. The
   ticket, read literally, bills 27 m and 99 m. This is the first question in NOTES.md.
2. **A slightly flawed second coat makes good dashes solid.** Five flawless `broken` dashes from 0 are
   repainted from 1.9 with dashes of 3.2 m, which is 50 mm over the tolerance. `report` bills 25.5 m
   of `solid`, and lists the four spaces as gaps, which would close a passing zone. `check` lists no
   gaps. Two guns on one line, 2.1 m apart, do the same in one flawless pass.
3. **Short dashes aren't listed to repaint.** In a `broken` line, the six dashes from 48 are 1 m long,
   so 12 m of paint is missing. They're `unrecognized`. Neither command lists a gap, and `report` has
   only a break from 109 to 120. A last dash of 0.5 m gets neither a gap nor a break.
4. **`check` can drop a gap that `report` lists.** A `broken` line from 0 lacks its dash at 36 to 39.
   With a row from 0 to 38, `check` says "none", though 2 m of that dash was ordered.
5. **`report` hides most of a sputtering solid line.** From 100 to 222 there's just a 0.1 m speck
   after every 11 m. It lists two breaks of 11 m, and not the other 99 m of bare road. `check` does.
6. **A line that's repainted in another pattern can keep the old one's price.** Five `broken` dashes
   from 1, over a `dotted` line from 0 to 58.2, are all billed as `dotted`.
7. **The limits in README.md are real.** The owner has accepted them, and these are their sizes:
   - Two coats 2.1 m out of step, which both roll back 10 mm in each dash, read as solid with gaps.
   - Two coats 6 m out of step, which miss different dashes, leave 15 m bare and unlisted.
   - Two old dashes in a 33 m hole of a solid line hide it from `report`, but not from `check`.
   - A dash that leaves two 0.6 m ends is billed as `dotted`, and neither command lists a gap.
   - A calibration that's 2% long from 400 m into a kilometer bills the first 400 m as 395.257 m.
   - A marker that's seen again 1 m on leaves the paint after it 1 m out.

## 2027-01-08, at 3d2720d

The review above took the stretches and the report's gaps as given, so this one looked at those, at
placing and at other patterns. It found one bug, and no wrong total, panic or slow run.

**Tried** on the built program:
- 20,000 lines that change type, vary within the tolerance, and have up to three holes. Painting one
  twice, or adding a coat far away, changed no stretch or gap, and mirroring it changed no quantity.
  On 6,152 of them, painting just the listed gaps left no gaps, and changed no stretch's type.
- 20,000 such lines without holes, repainted up to 2 m out of step. None had `unrecognized` paint, or
  a gap in its dashes. About 30 more were drawn by hand, some with dashes longer than their spaces.
- 20,000 random passes, and 6,000 logs with changed bytes and a right checksum. Their sprays and
  refusals match a separate model of FORMAT.md and NOTES.md.
- Every character in a name, except controls and line and paragraph separators. Just the direction
  marks and 128 private-use ones, from U+10FE80, are refused.
- A 96 MB log of single pulses (0.5 s), 16 open guns that roll back 100,000 times (0.9 s), and a road
  of 4,284 km with `sprays` (0.9 s) and with 1,000 patterns (5.4 s).

Positions below are meters. A case with `warning` uses these patterns, and the rest use the sample's:

    name,kind,paint_mm,space_mm,tolerance_mm,max_gap_mm
    solid,solid,5000,0,50,20000
    warning,dashed,6000,3000,150,40000

### Bugs

**1. A lone dash gets the wrong type when the line's spaces are a little off, though within the
tolerance.** Each input is one pass, which lays nine dashes from 0 but misses some.

| The dashes | Missed | What `report` does |
|-|-|-|
| `warning`: 6 m, with spaces of 3.1 m | 3rd, 5th and 7th | Bills 12 m as `solid`, and sends the crew to paint 33.3 to 45.5 solid, which closes two spaces. The other two misses are only breaks. |
| `broken`: 3 m, with spaces of 9.1 m | 4th and 6th | Bills 3 m as `unrecognized`, and says "Gaps that need another pass: none". Both misses are only breaks. |
| `broken`: exact by the wheel, which reads 100 m between markers at 0 and 101 | 4th and 6th | The same, with 3.03 m `unrecognized`. |

Each should be one stretch of its pattern, billed 36, 21 and 21.21 m, with a gap for each missed
dash. Every dash and space is within the tolerance, and NOTES.md says that "a lone dash joins the
stretch beside it if only whole dashes are missing between them". The program gives that answer with
spaces of 3 m, or of 9 or 9.075 m, but not of 9.08 m. One miss is enough at a line's end: of five
dashes as in the second row, with the 4th missed, the last is `unrecognized`. For the first two rows,
`check` lists the holes with the right type, but calls the lone dashes "wrong type".

### For the owner to decide

These follow the written rules, but could hurt.

1. **A dash that both coats missed can go unlisted, if dashes are longer than spaces.** Two coats of
   seven `warning` dashes, from 0 and from 3.1, both miss the 4th. The road is bare from 27.1 to 36,
   and neither command lists a gap or a break. With the second coat from 3, both list the gap.
   README.md's limit is only for coats that missed *different* dashes.
2. **So can a dash that's missed where a second coat ends.** Eight `broken` dashes from 0 lack the one
   at 48, and a second coat has four from 5. Neither command lists the 16 m that are bare from 44.
3. **The crew can be sent to paint a proper space.** Four `broken` dashes from 0 are restarted at 45
   with one of 2.8 m, and three good ones follow from 56.8. No hole is over 9 m, yet both commands
   list 48 to 51, which is 0.2 m after a dash.
4. **A wrong heading is billed without warning if the pass saw just one marker.** Two passes paint the
   same 500 m from a marker at 1000, and the second is logged as `down` by mistake. The bill is for
   1,000 m, from 500 to 1500. `report` doesn't say which passes had no second marker to check them.
5. **A wheel that's good enough to place a pass can leave it all `unrecognized`.** A kilometer of
   `broken` is exact by a wheel that reads 1,000 m between markers 1,018 m apart. None of it is billed
   as `broken`, since its spaces come to 9.162 m.
6. **Two coats can make a solid line without a word from either command.** Seven `warning` dashes
   from 0, and seven from 4, leave 64 m of unbroken paint. It's all billed as `warning`, as rule 8
   says, and `check` calls it all "as planned".
