# Reviews

## 2027-01-06, at 1bbf6f8
**No bug found.** Some limits that could hurt a user are listed below, for the owner to decide.

### What I tried
- Numbers at their limits, and with signs, exponents, commas and stray `%`s. Names with commas,
  brackets, `#` or a leading `-`, in files and in options.
- About 59,000 damaged copies of the celadon, with odd characters, lost lines or a lost end. Each was
  converted and reworked. None panicked.
- About 13,700 swaps against test/rework.py's search of every subset, on new inputs where ingredients
  are mixes of each other or lose all their weight. About 4,800 were ties. All agreed.
- Files named twice, linked, piped or in UTF-16, a full disk, and a reworked recipe piped back in and
  swapped back, which gave the first recipe again.
- The library from another project, with empty input, repeated names, and names that no file can give.
- Size: 16 ingredients over 120 oxides, 5,000 ingredients, 5,000 additions, and 1,000 oxides. The
  slowest took 1.3 s.

### For the owner to decide
Each follows README.md or NOTES.md, and the worst is first. All use examples/materials.glaze. Only
the fourth gives any warning or refusal.

1. **Rounding a reworked base can change the additions' strength.** Take `Whiting = 0.5` (kilograms,
   say) with `Copper oxide = 4%`, and `--with Talc --places 0`. It prints `Whiting = 1` and
   `Copper oxide = 0.02`, with a change of `+0`. Read back, CuO is 0.025 where it was 0.050. The flux
   is kept only before rounding, and the warnings look only at the base's formula. Should this warn?
2. **A small ingredient of the base can vanish or grow in a swap that's about something else.**
   - With `Whiting = 50`, `Silica = 60` and `CMC gum = 1` (raw, `loss = 100`, no oxides),
     `--without Whiting --with Wollastonite` leaves out the gum.
   - With `Whiting = 50`, `Silica = 60`, `Copper oxide = 1.5` and `Dolomite = 3`, all in the base,
     `--without Dolomite` raises the copper to 2.1. That's 40% more colorant, but only 0.014 moles.

   Should it name what it drops, or README.md say to list such things under `[additions]`?
3. **An addition under a lost title can be ignored.** Write the base first, then the materials, then
   `# additions` in place of `[additions]`, and `Copper oxide = 4`. The line becomes an oxide of the
   last ingredient. If the recipe doesn't use that one, the tables come out with no addition. Should
   an unknown oxide in an unused ingredient get a warning?
4. **A percentage can get a swap refused,** though TICKET.md says that it's accepted "with any
   option". This is NOTES.md's second open question, and the program's own output can lead to it.
   Rework `Whiting = 50`, `Silica = 60` with `--without Whiting --with Wollastonite --places 9`. Name
   the result with a file that has `Copper oxide = 4%`, and swap back: it exits with 1. So does the
   first swap, for `Whiting = 33.333333`, `Silica = 60` and `0.25%`.
5. **A reworked recipe already has the colorants.** Save the swap of a base and a file that has
   `Copper oxide = 4%`, and name that file with it again, as with any other base. The copper is
   reported twice, at 4.4 and 3.56732. README.md says to leave the file out.
6. **Joining files with `cat` still has the traps that naming them avoids.** Two bases are blended. A
   last comment with no line break hides the next file's `[additions]`, so `Copper oxide = 4` goes
   into the base, and CaO is 0.909 in place of 1.000. README.md doesn't warn against joining.
7. **`#OM4 = 20` is skipped as a comment.** The owner has already settled this one.
