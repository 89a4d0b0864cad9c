# The log format

A log has no clock. It counts wheel pulses, and every other event happens wherever the truck is
after the pulses before it. Numbers are little-endian. A *name* is a u8 count and then that many
bytes of UTF-8, which aren't all blank and have no control characters, line or paragraph separators,
or marks that change the direction of text. A *chunk* is a u32 count and then that many bytes.

    file    "STRIPES", the version (u8, 1), roads, and the CRC-32 (u32) of all the bytes before it
    road    'R', and a chunk: its name, then markers, lines and jobs in any order
    marker  'M', its number (u16), and its position (u32), in mm from the road's zero point
    line    'L', its color (u8: 0 white, 1 yellow, 2 red, 3 blue), and its name
    job     'J', and a chunk: its name, then passes
    pass    'P', and a chunk: its heading (u8), the wheel's calibration (u32), then events

A road's lines are numbered from 0, in the order in which they come. No two roads, and no two lines
of a road, have the same name, ignoring case, spaces at either end and how an accent is encoded. No
two markers of a road have the same number.

A heading is 0 (up) if the truck faces toward higher positions, and 1 (down) if it faces the other
way. A calibration is the nanometers traveled for each pulse, and isn't 0.

| Event | Fields | Meaning |
|-|-|-|
| `w` | pulses (i32) | The wheel rolled. Negative pulses mean that the truck backed up. |
| `k` | calibration (u32) | The calibration changed, for the pulses from here on. |
| `m` | marker (u16) | The truck is level with this marker, which the road may or may not list. |
| `a` | gun (u8), line (u8), setback (i16) | The gun now paints this line. It's mounted `setback` mm behind the point of the truck that's level with a marker at an `m`. |
| `o` | gun (u8) | The gun opened. |
| `c` | gun (u8) | The gun closed. |

Guns are numbered from 0 to 15. Each pass starts with all of them closed and unassigned, and its end
closes any that are open. A gun has to be assigned before it opens, and can't be assigned while it's
open, opened while it's open or closed while it's closed. A pass stays within 4,294,967,295 mm of
its start, which is the length of the longest road.
