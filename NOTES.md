# Notes

## Open questions about the spec
None.

## Rules that must always hold
1. An amplitude sweep's linear region is the longest run of points, from its lowest strain, whose
   modulus stays within the stated percentage of the first point's. Nothing is rounded, and no row is
   refused for its modulus's decimal places if it has 30 or fewer.
2. Every frequency sweep that I save is inside its material's region, at the temperature that the
   steps before it set, by the measurements as they stand at that save and the percentage that the
   file records.
3. A frequency sweep outside its region is rejected with the region's bounds, and I'm asked whether
   to edit it again or drop it. One inside its region is accepted.
4. After I insert, move or delete a step, the steps are numbered 1 to n without gaps, and the others
   keep their settings and their order.
5. A step that I abandon leaves the protocol as it was.
6. A save never leaves half a protocol, and never replaces someone else's change unless I say so. The
   owner accepts one exception: a change that another kind of program makes in the instant between
   the check and the write can be missed.
7. `quit` leaves only if my changes have been saved, and a save that's reported was written.
8. After a piped command fails, no later one is run.
9. No `insert`, `edit`, `move` or `delete` turns an accepted sweep into a rejected one without
   warning me.
10. In accepted measurements, every row counts in a sweep of two points or more, and none is hidden in
    another's cell.
11. Ctrl-C at or around the question never loses my unsaved changes.

## Other rules

### Measurements
- The rows may be in any order. One bad row, two columns with one name, text that isn't UTF-8, or
  quotes that don't make a valid row, stops the start or the save.
- A header that lacks several columns is refused for the first of `material`, `strain_ppm` and
  `storage_modulus_pa` that's missing. Spaces and tabs around a column's name don't matter.
- A cell that spans lines, even by a lone CR, is refused with the line where its row starts. So is a
  second point of one sweep at one strain.
- A sweep of one row is refused only if nothing else is wrong, and the earliest such line is given.
- Look-alike names are refused with both lines, even if they differ in several of README.md's ways at
  once, and a look-alike of `temperature_c` is refused even beside the real one. Case is Unicode's, so
  ß counts as ss, while accents tell names apart. Turkish's capitals count too: `KIL` clashes with both
  `kil` and `kıl`, though those two are different names.
- A measured temperature follows a conditioning step's rules, so 25 equals 25.00, and a blank makes a
  bad row. Two of one material that are less than 1 C apart are refused, with the first line of each.
- A modulus is too large only beyond -9223372036854.775808 to 9223372036854.775807, though its message
  says "below 9e12". Its exponent may have any number of digits, as in `1.5E+0003`.

### Regions
- Both bounds belong to a region, and a modulus at exactly the percentage is within it. A region may be
  a single strain, as where two regions share just one. It isn't extended below the lowest measured
  strain, or towards the first point that strays.
- `--tolerance` has no default, and applies to every material.
- A frequency sweep is rejected for the first of these that applies: its material is unmeasured, no
  conditioning step comes before it, its temperature is beyond those measured, the regions on either
  side don't overlap, or its strain is outside the region. The middle three need `temperature_c`.
- A step's material is matched exactly, including its case. An amplitude sweep may name an unmeasured
  one, and a frequency sweep needs no amplitude sweep before it in the protocol.
- Temperatures are shown without trailing zeros. `regions at T` isn't understood if T couldn't be a
  temperature, even if the measurements have none.

### Steps
- Strains and durations are whole numbers from 1, frequencies are above 0, and a temperature can't be
  below absolute zero. A sweep may run up or down.
- A number with too many decimal places is refused: 6 are kept for a frequency, 4 for the tolerance
  and 2 for a temperature.
- In a step's settings, a line that starts with # is a comment, and isn't saved. A later # is part of
  the value. Editing a step can't change its kind.
- A frequency sweep's notes in the editor give each material's region at the temperature of the place
  that it will take, or say that none is set.
- A mistyped setting is rejected with the same question as a strain outside its region. The step is
  opened again as it was typed.
- An amplitude sweep's draft with U+FFFD in its material is rejected even if the step had it before,
  but a protocol that has such a step opens and saves. A frequency sweep's material only has to match
  a measured one.
- An editor that fails abandons the step. If it had saved a draft, the message says where that is.
- A change's warnings come after its own message, in order. A sweep that's moved can get one itself.
  One that was already rejected gets none, even if its reason changes.

### Opening and saving
- A protocol file that's damaged, empty or not numbered 1 to n isn't opened, and is left as it is. One
  that records what couldn't be a tolerance is damaged, but one may record none.
- The warning about another percentage comes before any about steps, and is neither a failure nor an
  unsaved change. Trailing zeros don't make another percentage.
- A protocol whose frequency sweep is now outside its region opens. Such steps are flagged, and it
  can't be saved until each one has been corrected or deleted.
- The regions that a save reads stay in force for `regions`, `list` and every draft, even if that save
  is refused. If the measurements are missing or refused, the old regions stay.
- A save accepts measurements that have lost `temperature_c` since the start, with no warning.
- A socket counts as a pipe. A pipe that takes the measurements' place during a session is read by the
  next save, which waits for its writer, and never again.
- After a save that the disk fails, its changes count as unsaved until a save succeeds, even if they're
  undone. That may take `save!`, which gives permission for just that one save, even if it fails.
- There's no recovery file, and no way to save elsewhere, even if the protocol's folder is missing or
  read-only.

### The terminal and piped input
- Enter alone answers yes at a terminal. With TERM=dumb or piped input, the question is asked again.
  So it is after any other line at a terminal that isn't an answer, while a piped one is a failure.
- A step that's dropped or abandoned isn't a failure, unless its editor failed. A `quit` that's refused
  is one.
- At a terminal, Ctrl-C drops the step from the moment that its rejection is printed, and any further
  ones count at the prompt. There it only cancels the line while there are unsaved changes. It doesn't
  stop a command that's running, such as `list` or `save`. `kill -INT` is the same, even if the program
  was started with that signal ignored.
- Ctrl-D at the question drops the step, and so does the end of piped input. While there are unsaved
  changes, it takes two Ctrl-Ds to leave. Closing the terminal loses them.
- Lines that come with the answer, or after a Ctrl-C, are run in order as commands.
- At a terminal, the session goes on if the reader of its output ends, as `| tee` does at Ctrl-C. Later
  output then goes to standard error.
- An editor that's killed can leave the terminal raw. Ctrl-J then serves as Enter.
