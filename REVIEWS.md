# Reviews

## 2027-01-07, at de95d56

Two bugs, neither in the new reading of moduli. The tolerance below is 5.

### What I tried
- Moduli: 210,000 in many spellings, most at the very edge of seven tolerances, and 3,000 at the
  limits of places and size. All agreed with exact fractions. A million long rows open in 0.6 s as one
  sweep. As a million materials, opening, `regions` and `save` take 4 s together.
- 400 random sessions of inserts, moves and deletes, against my own model of temperatures, warnings,
  flags and saves. All agreed.
- Odd, doubled, empty and cut CSVs, damaged protocols, and the largest values saved and opened again.
- Links, pipes, the program piped into itself, four sessions saving at once, and 25 kills around a save
  of 200,000 steps. No save was torn or overwritten.
- vi, ed and failing editors. At a terminal: Ctrl-C, Ctrl-D, typing ahead, and files that change.

### Bug 1: a name that differs in a way that can't be seen widens a region
The third row's name has the Cyrillic е (U+0435), which looks just like the Latin e:

    printf 'material,strain_ppm,storage_modulus_pa\ngel,100,1000\ngel,1000,990\n' > s.csv
    printf 'g\xd0\xb5l,2000,500\ngel,10000,990\n' >> s.csv
    printf 'material = gel\nstrain_ppm = 5000\nstart_hz = 1\nend_hz = 2\n' > step
    printf 'regions\ninsert frequency\nsave\n' | VISUAL='cp step' tmp/main p.json s.csv -t 5

- **Right answer:** the measurements are refused, with both lines. README.md says that names that
  differ "in ways that can't be seen, are refused", and again of names that "only look the same".
- **What it did:** it listed `gel: 100 to 10000 ppm` and `gеl: 2000 to 2000 ppm`, and saved the sweep
  at 5000 ppm, with no warning and exit code 0. With a Latin e, the region ends at 1000 ppm.
- The region is also too wide with `PEG-400` beside `PEG‐400` (the hyphen U+2010), and with `gel`
  beside `gel` and a blank U+2800. NOTES.md lists fewer ways than README.md promises.

### Bug 2 (minor): a command that arrives with the answer isn't run, and spoils the next one
At a terminal with TERM=xterm, and with an unsaved step, have an edit rejected. At the question, send
`n`, Enter, `save`, Enter in one write, as a stalled connection may. Then type `quit` and Enter.

- **Right answer:** the edit is dropped, the protocol is saved, and the program leaves. That's what
  happens with TERM=dumb.
- **What it did:** it dropped the edit and showed the prompt, but didn't save, and said nothing. Then
  it answered `quit` with "that isn't a command". With `delete 1` in place of `save`, nothing happened
  until I pressed Enter on an empty line, which deleted the step.

### For the owner to decide
I saw each of these. None breaks a stated rule, but each could hurt.

1. **A CSV that's cut short can widen a region.** With gel at `1.00000E+00`, `9.90000E-01` and
   `1.00000E-01` for 100, 1000 and 10000 ppm, losing the last two bytes leaves `1.00000E-0`. The region
   then ends at 10000 ppm, not 1000, and a sweep at 5000 ppm is saved. Should a last row with no line
   ending get a warning?
2. **A file with no rows is accepted, whatever its header.** So if it's empty at a save, the old
   regions are lost until a later save, and gel is called unmeasured. Should it be refused?
3. **A piped script carries on after a step is abandoned** (NOTES.md). With `insert 1 conditioning`
   abandoned, `delete 2` and `save` removed another step than was meant, with exit code 0.
4. **The editor can swallow piped commands.** With vi, the lines `edit 1`, `:q`, `delete 1` and `save`
   ended with exit code 0, though the last two were never run. With ed they were run.
5. **A column `Temperature_C` is ignored** (README.md), as is `temperature_c` with a no-break space
   after it. If the sweeps share no strain they're merged, and I saved 5000 ppm at 80 C, where the
   region is 200 to 1000 ppm. Should a header that nearly matches be refused?
6. **A row that says `gle` widens gel's region** (README.md), as in bug 1.
7. **Unsaved work can't be rescued** (NOTES.md). A missing folder is only reported at the first save,
   and closing the terminal or Ctrl-\ loses the changes. Should the start check the folder?
8. **A new protocol can be read only by its owner.** It has mode 0600 even with a umask of 022, which
   would keep out a colleague or the rheometer's account. An existing file keeps its mode.

## 2027-01-07, a second review, at 333ec9d

One new bug, which loses work but is hard to hit. The code hasn't changed since the review above, so
its two bugs and eight questions are still open. The tolerance below is 5.

### What I tried
- At a terminal: Ctrl-C held down at the prompt and around the question, Ctrl-C inside vi and ed,
  Ctrl-Z with `fg` and `bg`, a resize, a paste, redirected output, and a hangup while editing.
- Editors that are killed, return at once, delete the draft or change the terminal's mode. Odd values
  of TMPDIR. Drafts with signs, units, trailing comments, control characters and Latin-1.
- CSVs with columns doubled apart from spaces, blank columns, byte-order marks, quotes across lines,
  and strains and temperatures in many spellings. Protocols with doubled, unknown or inexact fields.
- 15,000 pairs of names that differ in one character's case or normal form. All were refused.
- Links and folders that are swapped during a session, a hard link, a dangling link, a limit on file
  size, `flock` around the program, and closed or full standard streams.
- Speed: a million rows of 43 columns, 16,000 columns, a million temperatures, a draft with a million
  materials, and 10,000 moves in 10,000 steps. None took over 5 s.

### Bug 3: Ctrl-C just as the question opens ends the program, and loses unsaved work
This inserts a step, has an edit of it rejected, and presses Ctrl-C once, as "rejected" appears:

    printf 'material,strain_ppm,storage_modulus_pa\ngel,100,1000\ngel,1000,990\n' > s.csv
    printf 'material = gel\nstrain_ppm = 500\nstart_hz = 1\nend_hz = 2\n' > step
    cat > race.py <<'END'
    import os, pty, signal, time
    for _ in range(40):
        child, terminal = pty.fork()
        if child == 0:
            signal.signal(signal.SIGINT, signal.SIG_DFL)
            editor = 'f() { if grep -q 500 "$1"; then sed -i s/500/5000/ "$1"; else cp step "$1"; fi; }; f'
            os.environ.update(TERM="xterm", VISUAL=editor)
            os.execv("tmp/main", ["main", "p.json", "s.csv", "-t", "5"])
        os.write(terminal, b"insert frequency\redit 1\r")
        shown = b""
        while b"rejected" not in shown:
            shown += os.read(terminal, 4096)
        os.write(terminal, b"\x03")
        time.sleep(0.3)
        print("lost" if os.waitpid(child, os.WNOHANG)[0] else "kept")
        os.close(terminal)
    END
    python3 race.py | sort | uniq -c

- **Right answer:** "kept" every time. NOTES.md says that Ctrl-C at the question drops the step, and
  that it doesn't stop a command that's running. With TERM=dumb, the work was kept in all 40 runs.
- **What it did:** the program ended in 46 of 120 runs. The inserted step was lost,
  and nothing said so.
- **How likely:** the moment is short. A Ctrl-C that came 0.2 ms later was safe in all 40 runs, and so
  was one held down at a keyboard's rate. Two presses under 1 ms apart at the open question, as a
  stalled connection may deliver them, lost the work once in 30 runs.
- `kill -INT` at the open question loses it too, with no need for timing. With TERM=dumb, that only
  drops the step.

### For the owner to decide
I saw each of these. None is clearly a bug, but each could hurt. The numbers go on from those above.

9. **Ditto marks in an ignored column hide rows.** With a column `note`, the rows `gel,100,1000,fresh`,
   `gel,1000,990,"`, `gel,2000,500,"` and `gel,10000,990,reloaded` give 100 to 10000 ppm, not 100 to
   1000, and a sweep at 5000 ppm is saved with no warning. By CSV's rules, the two marks quote the row
   between them. Should a cell that spans lines be refused, or get a warning?
10. **Measurements that lose `temperature_c` during a session are accepted in silence.** A sweep at
    5000 ppm and 80 C was flagged on opening. I replaced the CSV with an export that had no such
    column, and `save` wrote the sweep. Should a save warn that the column has gone?
11. **A mistyped temperature widens a region,** as `gle` does. If the row where gel yields says 26 in
    place of 25, it becomes a sweep of its own, and the region at 25 C ends at 10000 ppm, not 1000.
    README.md warns of this only for names. Should a sweep of one point get a warning?
12. **Commands that are pasted at a terminal carry on after a failure.** With three steps, pasting
    `move 4 1`, `delete 2`, `save` and `quit` deleted and saved, though the move had failed. Piped in,
    the same lines stop.
13. **If vi is killed, the session seems to hang.** The terminal stays raw, so nothing is echoed, and
    Enter, Ctrl-C and Ctrl-D do nothing. Closing the window would lose the unsaved work. Ctrl-J, `save`,
    Ctrl-J does save it. Should the program put the terminal back after the editor?
14. **With the output piped to `tee log`, Ctrl-C at the prompt loses unsaved work.** It ends tee, and
    the next print ends the program with no message. Also, if the output is on a full disk, the exit
    code is 101, which README.md doesn't list, though the save was written.
15. **An editor that returns at once abandons every step,** as a windowed one may without `--wait`.
    The draft is removed while it's open, and the only message is "The protocol is unchanged."
16. **An amplitude sweep's material can be saved garbled.** `Öl` from an editor that writes Latin-1 is
    saved with U+FFFD for its Ö (NOTES.md), and `gel # batch 2` is saved whole, as a name.
