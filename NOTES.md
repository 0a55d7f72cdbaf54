# Notes

## Open questions about the spec
None.

## Rules that must always hold
1. An amplitude sweep's linear region is the longest run of points, from its lowest strain, whose
   modulus stays within the stated percentage of the first point's. Nothing is rounded.
2. Every frequency sweep that I save is inside its material's region, at the temperature that the
   steps before it set, by the measurements as they stand at that save and the percentage that the
   file records.
3. A frequency sweep outside its region is rejected with the region's bounds, and I'm asked whether
   to edit it again or drop it. One inside its region is accepted.
4. After I insert, move or delete a step, the steps are numbered 1 to n without gaps, and the others
   keep their settings and their order.
5. A step that I abandon leaves the protocol as it was.
6. A save never leaves half a protocol, and never replaces someone else's change unless I say so.
7. `quit` leaves only if my changes have been saved, and a save that's reported was written.
8. After a piped command fails, no later one is run.
9. No `insert`, `edit`, `move` or `delete` turns an accepted sweep into a rejected one without
   warning me.
10. Accepted measurements whose moduli have at most 6 decimal places give the same regions as they
    did when that was the limit.
11. No row is refused for its modulus's decimal places, if it has 30 or fewer.
12. In accepted measurements, every row counts in a sweep of two points or more, and none is hidden in
    another's cell.
13. Ctrl-C at or around the question never loses my unsaved changes.

## Other rules
- Both bounds belong to a region, and a modulus at exactly the percentage is within it. The region
  isn't extended below the lowest measured strain, or towards the first point that strays.
- The percentage that judges is always `--tolerance`, which has no default and applies to every
  material. Every save records it as `tolerance_percent`.
- Opening a protocol that records another percentage prints a warning, before any about steps. That's
  neither a failure nor an unsaved change. Trailing zeros make no difference, and a protocol may
  record none. One that records what couldn't be a tolerance is damaged.
- A frequency sweep of a material with no measurements is rejected. An amplitude sweep may name such
  a material, and a frequency sweep needs no amplitude sweep before it in the protocol.
- A step's material is matched exactly, including its case. Measurements are refused, with both
  lines, if two names differ only in case, by invisible characters, in Unicode's way of writing a
  letter, a digit or a space, or in several of those ways.
- Case is Unicode's, so ß counts as ss, and accents still tell names apart. Turkish's capitals count
  too: `KIL` clashes with both `kil` and `kıl`, though those two are different names.
- The measurements' rows may be in any order, and other columns are ignored. One bad row, two columns
  with one name, text that isn't UTF-8, or a sweep whose first modulus isn't above 0, stops the
  start or the save.
- A header that lacks several columns is refused for the first of `material`, `strain_ppm` and
  `storage_modulus_pa` that's missing.
- A cell that spans lines, even by a lone CR, is refused with the line where its row starts. Quotes
  that don't make a valid row, such as one that's never closed, are refused as bad CSV.
- A sweep of one row is refused only if nothing else is wrong with the measurements, and the earliest
  such line is given. A region may still be a single strain.
- A measured temperature follows a conditioning step's rules, so 25 equals 25.00, and a blank makes a
  bad row. Spaces and tabs around the column's name don't matter. A look-alike of that name is refused
  even beside the real one.
- Two temperatures of one material that are less than 1 C apart are refused, with the first line of
  each. Exactly 1 C apart is allowed.
- With `temperature_c`, a frequency sweep is rejected for the first of these that applies: its material
  is unmeasured, no conditioning step comes before it, its temperature is beyond those measured, the
  regions on either side don't overlap, or its strain is outside the region.
- Two regions that share just one strain overlap, and give a region of that strain.
- A draft is judged at the place that it will take. A frequency sweep's notes in the editor give each
  material's region at that place's temperature, or say that none is set.
- A change's warnings come after its own message, in order, by the new numbers. A sweep that's moved
  can get one itself. One that was already rejected gets none, even if its reason changes.
- Temperatures are shown without trailing zeros. `regions at T` isn't understood if T couldn't be a
  temperature, even if the measurements have none.
- The regions that a save reads stay in force for `regions`, `list` and every draft, even if that save
  is refused. If the measurements are missing or refused, the old regions stay.
- A save accepts measurements that have lost `temperature_c` since the start, with no warning.
- A device or a socket counts as a pipe. A pipe that takes the file's place during a session is read
  by the next save, which waits for its writer, and never again.
- Two points of one amplitude sweep at one strain are refused, with the line.
- A protocol whose frequency sweep is now outside its region still opens. Such steps are flagged, and
  it can't be saved until each one has been corrected or deleted.
- Strains and durations are whole numbers from 1, frequencies are above 0, and a temperature can't be
  below absolute zero. A sweep may run up or down.
- A number with too many decimal places is refused: 30 are kept for a modulus, 6 for a frequency, 4
  for the tolerance and 2 for a temperature.
- A modulus is too large only beyond -9223372036854.775808 to 9223372036854.775807, though its message
  says "below 9e12". Its exponent may have any number of digits, as in `1.5E+0003`.
- A mistyped setting is rejected with the same question as a strain outside its region. The step is
  opened again as it was typed.
- Dropping an existing step's rejected edit keeps the old step.
- In a step's settings, a line that starts with # is a comment, and isn't saved. Editing a step can't
  change its kind.
- A step's settings are read as UTF-8, and an invalid byte becomes the character U+FFFD. An amplitude
  sweep's draft whose material has it is rejected, even if the step had it before. A protocol that has
  such a step still opens and saves. A frequency sweep's material only has to match a measured one.
- An editor that fails abandons the step. If it had saved a draft, the message says where that is.
- An editor that's killed can leave the terminal raw. Ctrl-J then serves as Enter.
- Ctrl-C or Ctrl-D at a terminal's question drops the step, and so does the end of piped input. Ctrl-C
  counts from when the rejection is printed, and any further ones count at the prompt. `kill -INT` is
  the same, even if the program was started with that signal ignored.
- Enter alone answers yes at a terminal. With TERM=dumb or piped input, the question is asked again.
- Lines that come with the answer, or after a Ctrl-C, are run in order as commands.
- While there are unsaved changes, Ctrl-C at the prompt only cancels the line, and it takes two
  Ctrl-Ds to leave. Closing the terminal loses them.
- There's no recovery file, and no way to save elsewhere, even if the protocol's folder is missing or
  read-only.
- At a terminal, the session goes on if the reader of its output ends, as `| tee` does at Ctrl-C. Later
  output then goes to standard error.
- At a terminal, Ctrl-C doesn't stop a command that's running, such as `list` or `save`.
- A save that the disk fails may still have replaced the file. So its changes count as unsaved until
  a save succeeds, even if they're undone, and that may take `save!`.
- Someone else's change is looked for just before the write. The owner accepts that one which another
  kind of program makes in that instant can be missed, as an exception to rule 6.
- `save!` gives permission for that one save. If it fails, a plain `save` is still refused.
- A step that's dropped or abandoned isn't a failure, unless its editor failed. A `quit` that's
  refused is one, and so is a piped line at the question that isn't an answer or blank. A terminal
  asks again.
- A protocol file that's damaged, empty or not numbered 1 to n isn't opened, and is left as it is.
