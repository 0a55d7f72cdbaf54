# Reviews

## 2027-01-07, at de95d56

Two bugs, neither in the new reading of moduli. The tolerance below is 5.

### What I tried
- Moduli: 210,000 in many spellings, most at the very edge of seven tolerances, and 3,000 at the
  limits of places and size. All agreed with exact fractions. A million long rows open in 0.6 s as one
  sweep. As a million materials, opening, `regions` and `save` take 4 s together.
- 400 random sessions of inserts, moves and deletes, against my own model of temperatures, warnings,
  flags and saves. All agreed.
- Odd, doubled, empty and cut CSVs, damaged protocols, and the largest values saved and opened again.
- Links, pipes, the program piped into itself, four sessions saving at once, and 25 kills around a save
  of 200,000 steps. No save was torn or overwritten.
- vi, ed and failing editors. At a terminal: Ctrl-C, Ctrl-D, typing ahead, and files that change.

### Bug 1: a name that differs in a way that can't be seen widens a region
The third row's name has the Cyrillic е (U+0435), which looks just like the Latin e:

    printf 'material,strain_ppm,storage_modulus_pa\ngel,100,1000\ngel,1000,990\n' > s.csv
    printf 'g\xd0\xb5l,2000,500\ngel,10000,990\n' >> s.csv
    printf 'material = gel\nstrain_ppm = 5000\nstart_hz = 1\nend_hz = 2\n' > step
    printf 'regions\ninsert frequency\nsave\n' | VISUAL='cp step' tmp/main p.json s.csv -t 5

- **Right answer:** the measurements are refused, with both lines. README.md says that names that
  differ "in ways that can't be seen, are refused", and again of names that "only look the same".
- **What it did:** it listed `gel: 100 to 10000 ppm` and `gеl: 2000 to 2000 ppm`, and saved the sweep
  at 5000 ppm, with no warning and exit code 0. With a Latin e, the region ends at 1000 ppm.
- The region is also too wide with `PEG-400` beside `PEG‐400` (the hyphen U+2010), and with `gel`
  beside `gel` and a blank U+2800. NOTES.md lists fewer ways than README.md promises.

### Bug 2 (minor): a command that arrives with the answer isn't run, and spoils the next one
At a terminal with TERM=xterm, and with an unsaved step, have an edit rejected. At the question, send
`n`, Enter, `save`, Enter in one write, as a stalled connection may. Then type `quit` and Enter.

- **Right answer:** the edit is dropped, the protocol is saved, and the program leaves. That's what
  happens with TERM=dumb.
- **What it did:** it dropped the edit and showed the prompt, but didn't save, and said nothing. Then
  it answered `quit` with "that isn't a command". With `delete 1` in place of `save`, nothing happened
  until I pressed Enter on an empty line, which deleted the step.

### For the owner to decide
I saw each of these. None breaks a stated rule, but each could hurt.

1. **A CSV that's cut short can widen a region.** With gel at `1.00000E+00`, `9.90000E-01` and
   `1.00000E-01` for 100, 1000 and 10000 ppm, losing the last two bytes leaves `1.00000E-0`. The region
   then ends at 10000 ppm, not 1000, and a sweep at 5000 ppm is saved. Should a last row with no line
   ending get a warning?
2. **A file with no rows is accepted, whatever its header.** So if it's empty at a save, the old
   regions are lost until a later save, and gel is called unmeasured. Should it be refused?
3. **A piped script carries on after a step is abandoned** (NOTES.md). With `insert 1 conditioning`
   abandoned, `delete 2` and `save` removed another step than was meant, with exit code 0.
4. **The editor can swallow piped commands.** With vi, the lines `edit 1`, `:q`, `delete 1` and `save`
   ended with exit code 0, though the last two were never run. With ed they were run.
5. **A column `Temperature_C` is ignored** (README.md), as is `temperature_c` with a no-break space
   after it. If the sweeps share no strain they're merged, and I saved 5000 ppm at 80 C, where the
   region is 200 to 1000 ppm. Should a header that nearly matches be refused?
6. **A row that says `gle` widens gel's region** (README.md), as in bug 1.
7. **Unsaved work can't be rescued** (NOTES.md). A missing folder is only reported at the first save,
   and closing the terminal or Ctrl-\ loses the changes. Should the start check the folder?
8. **A new protocol can be read only by its owner.** It has mode 0600 even with a umask of 022, which
   would keep out a colleague or the rheometer's account. An existing file keeps its mode.
