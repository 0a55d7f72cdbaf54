# Oscillation Protocol Editor

This is a line-oriented editor for a rheology lab's test protocols, which are numbered steps:
conditioning, amplitude sweeps and frequency sweeps. A frequency sweep means something only if its
strain is inside the material's linear region, where the storage modulus stays flat. So the program
works out each region from the amplitude sweeps that the lab has measured, opens each step in your own
editor, and rejects a frequency sweep whose strain is outside its region.

## A first protocol

Build the program, which writes tmp/main, and put the lab's amplitude sweeps in a CSV file:

    stet build
    cat > sweeps.csv <<END
    material,strain_ppm,storage_modulus_pa
    gel,100,1000
    gel,1000,990
    gel,10000,950
    gel,100000,400
    END

Then name your editor, the protocol, that file, and the percentage by which the modulus may stray from
its first point. Type what comes after each `>`:

    $ VISUAL=vi tmp/main protocol.json sweeps.csv --tolerance 5
    New protocol.
    > regions
    gel: 100 to 10000 ppm
    > insert frequency

The editor opens on the step's settings. Fill them in like this, save and leave:

    #: Step 1 (frequency). To abandon this edit, delete every line.
    material = gel
    strain_ppm = 20000
    start_hz = 100
    end_hz = 0.1
    #: Linear regions:
    #: gel: 100 to 10000 ppm

That strain is too high, so the sweep is rejected. Answer y:

    rejected: 20000 ppm is outside the linear region of gel, 100 to 10000 ppm
    Edit the step again? If not, it's dropped. [Y/n]
    y

The editor opens again. Change 20000 to 5000, save and leave. The step is now accepted, and `save`
writes it to protocol.json:

    Inserted step 1: frequency sweep of gel at 5000 ppm, from 100 to 0.1 Hz
    > save
    Saved 1 step.
    > quit

## Commands

| Command | What it does |
|-|-|
| `list` | Lists the steps. |
| `regions` | Lists each amplitude sweep's linear region. |
| `regions at T` | Lists each material's linear region at T degrees Celsius. |
| `insert [N] KIND` | Writes a new step N, or a last one. KIND is `conditioning`, `amplitude` or `frequency`. |
| `edit N` | Opens step N in your editor. |
| `move N TO` | Moves step N, so that it becomes step TO. |
| `delete N` | Deletes step N. |
| `save` | Saves the protocol, as JSON. `save!` does so even if someone else has changed the file. |
| `quit` | Leaves. `quit!` does so even if there are unsaved changes. |
| `help` | Lists the commands. |

VISUAL names your editor, or else EDITOR does. An editor that returns at once abandons every step, so
a windowed one must be told to wait, as in `VISUAL="code --wait"`. It must also write UTF-8, since an
amplitude sweep whose material comes back garbled is rejected. To abandon a step, leave the editor
without changing its settings, delete every line, or answer n when it's rejected.

`save` and `save!` first read the measurements again, and go by the new regions from then on. So a
newly measured material can be used after a save. If the file is now missing or refused, nothing is
written, and you can save once it's mended. Measurements that come from a pipe are read only once.

Each save records the percentage, as `tolerance_percent`. The one on the command line is always the
one that judges, and opening a protocol that records another prints a warning. A new protocol can be
read only by its owner (mode 0600), and an existing one keeps its mode.

Commands and answers may also be piped in. They stop at the first command that fails, isn't
understood or comes in place of an answer, and earlier saves stand. Commands that are pasted at a
terminal count as typed, so they carry on after a failure.

The exit code is 2 if the program couldn't start, 1 if piped input was stopped or the input ended with
unsaved changes, and normally 0. If standard output is on a full disk, it's 101, though a save may have
been written.

## Measurements

The header needs the example's three columns even if there are no rows yet, so an empty file is
refused. Other columns are ignored, apart from `temperature_c`. A cell may be quoted, but in no column
may it run on to the next line, since two ditto marks (`"`) would then hide the rows between them.

A modulus may have up to 30 decimal places, with or without an exponent, as in `3.21456E-03` or
`1234.5678901234567`, and is never rounded. The places are counted on the number written out in full,
without trailing zeros, so `1e-30` is accepted and `1.5e-30` isn't. Keep it below 9e12, whatever its
sign. It may be zero or negative, except at a sweep's lowest strain.

Spell each material's name the same way in every row, since a row that goes astray can leave its
material's region too wide. Two names are refused as look-alikes if they differ only in these ways:
- in case, as `gel` and `Gel` do
- by characters that Unicode marks as ignorable, such as a zero-width space or a soft hyphen
- in Unicode's way of writing the same character (NFKC), such as a no-break space for a space, a
  full-width digit, the ligature `ﬁ`, or `Ö` as an O and an accent

No other look-alikes are noticed. A Cyrillic е for a Latin e, another kind of hyphen or a blank Braille
cell makes another material, just as `gle` does. One such row is refused all the same, since every
sweep needs two points or more, and so is one row with a mistyped temperature. **Two rows with the same
slip can pass,** as a sweep of their own, and so can a row that slips into another real sweep. `regions`
lists every sweep that was read.

## Temperatures

The measurements may have a column `temperature_c`, which holds the set point. A material's rows at
one temperature are then one amplitude sweep, with its own region:

    > regions
    gel at 25 C: 100 to 10000 ppm
    gel at 80 C: 200 to 1000 ppm
    > regions at 40
    gel at 40 C: 200 to 1000 ppm
    > regions at 90
    gel at 90 C: none

Between two measured temperatures, the region is the strains that lie in the regions of both the
nearest sweep below and the nearest above. There's none if those share no strain, or beyond the
material's measured temperatures.

Without that column, a material's region holds at every temperature. A column whose name is a
look-alike of it, in the ways listed for materials, such as `Temperature_C`, is refused. **One by any
other name, such as `temperature`, is ignored.** If `regions` shows no temperatures, none were read.

A frequency sweep runs at the temperature of the nearest conditioning step before it, and with the
column it's rejected if there's no such step. So `insert`, `edit`, `move` and `delete` can leave a
sweep outside its region. They're still carried out, and print a warning for each sweep that was
accepted and no longer is:

    > delete 3
    Deleted step 3: conditioning at 25 C for 60 s
    warning: step 3: 5000 ppm is outside the linear region of gel at 80 C, 200 to 1000 ppm

A warning is no failure, so a script carries on. Such sweeps are flagged in `list`, and block the
save until they're put right.

## What's proved

`stet prove` proves the statements below for every input. The proofs start once the CSV's rows, a
draft's settings and the commands have been parsed, and stop at the bytes that are handed to the disk.
They don't rule out a crash, or show that the measurements are complete: a file that's cut short may
be accepted, and give a region that's too wide.

### Regions
- Once a modulus has been split into its sign, its digits and a power of ten, it's kept exactly, and is
  refused only if it has more than 30 decimal places or is too large. One that Stet's own `Decimal`
  reads to 6 places isn't split, and is kept with just the value that it was read as.
- An amplitude sweep's points are all the rows with exactly its material's name and its temperature,
  and no others. A material with no rows has no region.
- Measurements are accepted only if every sweep has two points or more, and no cell of a row or of the
  header has a line break in it.
- A sweep's region runs from its lowest strain to the last one before the modulus first strays beyond
  the percentage. The comparison is exact and can't overflow.
- A material's region at a temperature is that of the sweep measured there, or else the strains that
  the nearest sweeps below and above share. It has none beyond its measured temperatures, or if no
  temperature is set. A region that was measured with no temperature holds at every one.
- Every draft and every save is judged by the last successful reading of the measurements that you
  named, with the tolerance on the command line.

### Editing
- A step is judged at the temperature of the nearest conditioning step before its place, both as a
  draft and at a save.
- A frequency sweep with no mistyped setting is rejected exactly when its material has no region at
  that temperature, or its strain is outside the region. In the second case, it's rejected with that
  region's bounds.
- The step that's accepted is the one in your last draft, and is never a rejected one. You're never
  asked about a valid draft, and the editor opens again only after a yes.
- No amplitude sweep's draft is accepted with U+FFFD, the mark of bytes that weren't UTF-8, in its
  material.
- A step is abandoned only if you leave its first draft unchanged, empty a draft, or don't say yes to
  the question, or if the editor or the question fails.
- `insert`, `edit`, `move` and `delete` make just the change that was asked for, and keep the other
  steps and their order. They're refused only for a number that's out of range, or if the editor or
  the question fails. No other command changes the steps.
- None of those four turns an accepted sweep into a rejected one without a warning for its new number.
- A command that fails, or a step that's abandoned, leaves the steps in your session as they were. A
  save that fails on the disk may still have replaced the file.

### Opening, saving and leaving
- A protocol opens with just the steps in its file.
- Only `save` and `save!` write the protocol, and only to the file that you named. The program saves no
  other file, apart from the draft for your editor.
- Each save first reads the measurements again, and writes nothing unless they're accepted. The
  exception is a pipe or a device, which is never read again.
- A save writes just the protocol's steps, numbered 1 to n, and the tolerance that judged them. It
  checks every frequency sweep, and writes nothing if one is rejected.
- A save succeeds only if the write did. It fails only for a rejected step, for measurements that can't
  be read or are refused, or if the file can't be read or replaced, as when someone else has changed it.
- `save` asks for the file to be replaced only if it's still as you opened or last saved it. `save!`
  asks for whatever it finds there to be replaced. Noticing a change is only tested.
- `quit` leaves only if your steps are the ones that you opened or last successfully saved. With any
  others, only `quit!` gives exit code 0.
- The program never decides to end at a Ctrl-C while there are unsaved changes. That it catches every
  Ctrl-C at a terminal, so that none ends it unasked, is only tested.

### Piped input
- After a command fails or isn't understood, no later one is run.
- With exit code 0, every command that the program read succeeded, and none was thrown away at the
  question. An `insert` or `edit` counts as a success even if its step is abandoned. Your editor shares
  the input, so one that reads it, such as vi, can swallow later commands unnoticed.

## What's only tested

`stet test --scripts` runs the tests. Nothing proves these statements:
- The CSV, a step's settings and the commands are parsed correctly, and a good CSV or protocol is
  accepted. That includes finding the column `temperature_c`, refusing its look-alikes, reading its
  numbers, and splitting a modulus.
- A header is refused if it lacks a column, with or without rows.
- Measurements are refused if two materials' names are look-alikes, or if two of a material's
  temperatures are less than 1 C apart. The right line is given for a sweep of one point.
- What's printed is right. That includes the list's numbers, the flags on its steps, a rejection's
  bounds, the reason that it gives for having no region, a draft's notes and the warning about another
  percentage. A change prints no needless warnings.
- The editor opens, the question is asked, Ctrl-C and Ctrl-D do what NOTES.md says, and lines that come
  with the answer are run in order.
- `quit` is refused after a save that failed but may have replaced the file.
- A save is all or nothing through a kill, a power cut or a failing disk, and someone else's change is
  noticed. That's checked just before the write, so a change that another kind of program makes in that
  instant can be missed.

The tests compare generated sessions with a plain model of the steps, the file and the measurements.
The scripts in test/ try the built program:
- large.py compares a session on 100,000 points and 20,000 steps with a separate model.
- temperatures.py compares sessions of up to 200,000 steps with a model of temperatures and warnings.
- moduli.py compares the regions of a million long moduli with a model's.
- terminal.py runs sessions at a real terminal.
- measurements.py uses real pipes and replaced files.
