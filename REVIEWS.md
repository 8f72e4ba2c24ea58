# Reviews

## 2027-01-06, at 1bbf6f8
**No bug found.** Some limits that could hurt a user are listed below, for the owner to decide.

### What I tried
- Numbers at their limits, and with signs, exponents, commas and stray `%`s. Names with commas,
  brackets, `#` or a leading `-`, in files and in options.
- About 59,000 damaged copies of the celadon, with odd characters, lost lines or a lost end. Each was
  converted and reworked. None panicked.
- About 13,700 swaps against test/rework.py's search of every subset, on new inputs where ingredients
  are mixes of each other or lose all their weight. About 4,800 were ties. All agreed.
- Files named twice, linked, piped or in UTF-16, a full disk, and a reworked recipe piped back in and
  swapped back, which gave the first recipe again.
- The library from another project, with empty input, repeated names, and names that no file can give.
- Size: 16 ingredients over 120 oxides, 5,000 ingredients, 5,000 additions, and 1,000 oxides. The
  slowest took 1.3 s.

### For the owner to decide
Each follows README.md or NOTES.md, and the worst is first. All use examples/materials.glaze. Only
the fourth gives any warning or refusal.

1. **Rounding a reworked base can change the additions' strength.** Take `Whiting = 0.5` (kilograms,
   say) with `Copper oxide = 4%`, and `--with Talc --places 0`. It prints `Whiting = 1` and
   `Copper oxide = 0.02`, with a change of `+0`. Read back, CuO is 0.025 where it was 0.050. The flux
   is kept only before rounding, and the warnings look only at the base's formula. Should this warn?
2. **A small ingredient of the base can vanish or grow in a swap that's about something else.**
   - With `Whiting = 50`, `Silica = 60` and `CMC gum = 1` (raw, `loss = 100`, no oxides),
     `--without Whiting --with Wollastonite` leaves out the gum.
   - With `Whiting = 50`, `Silica = 60`, `Copper oxide = 1.5` and `Dolomite = 3`, all in the base,
     `--without Dolomite` raises the copper to 2.1. That's 40% more colorant, but only 0.014 moles.

   Should it name what it drops, or README.md say to list such things under `[additions]`?
3. **An addition under a lost title can be ignored.** Write the base first, then the materials, then
   `# additions` in place of `[additions]`, and `Copper oxide = 4`. The line becomes an oxide of the
   last ingredient. If the recipe doesn't use that one, the tables come out with no addition. Should
   an unknown oxide in an unused ingredient get a warning?
4. **A percentage can get a swap refused,** though TICKET.md says that it's accepted "with any
   option". This is NOTES.md's second open question, and the program's own output can lead to it.
   Rework `Whiting = 50`, `Silica = 60` with `--without Whiting --with Wollastonite --places 9`. Name
   the result with a file that has `Copper oxide = 4%`, and swap back: it exits with 1. So does the
   first swap, for `Whiting = 33.333333`, `Silica = 60` and `0.25%`.
5. **A reworked recipe already has the colorants.** Save the swap of a base and a file that has
   `Copper oxide = 4%`, and name that file with it again, as with any other base. The copper is
   reported twice, at 4.4 and 3.56732. README.md says to leave the file out.
6. **Joining files with `cat` still has the traps that naming them avoids.** Two bases are blended. A
   last comment with no line break hides the next file's `[additions]`, so `Copper oxide = 4` goes
   into the base, and CaO is 0.909 in place of 1.000. README.md doesn't warn against joining.
7. **`#OM4 = 20` is skipped as a comment.** The owner has already settled this one.

## 2027-01-06, at bdb4c44
A second review of the same code, which looked where the first didn't. **No bug found,** but made-up
materials can make a swap miss its ticket's time. That and four more limits are listed below.

### What I tried
- About 4,000 swaps with 9 to 16 ingredients on the list, against an exact solver that works another
  way. Half used typical analyses of 35 real materials, and half used round numbers. Over 2,000 had
  ties. Every weight agreed to 9 decimals, and the slowest swap took 0.02 s.
- Materials that were built to be the solver's worst case (item 3).
- Options that are empty, misspelt, repeated or lack a value, `-` and `--`, folders, and file names
  that aren't UTF-8.
- 10,000 files with only 32 descriptors, and their 10,000 warnings through stalled and non-blocking
  pipes. Input a byte at a time and from a terminal, and each standard stream closed. What could be
  read or written arrived whole.
- Names with subscripts, in Japanese and in Persian. Quantities such as `1/2`, `2-4%` and `4g`, and
  comments at the end of a line, which were all refused.
- Ways to save a reworked recipe and name it again (items 2 and 4).

### For the owner to decide
The worst is first. All but the third use examples/materials.glaze.

1. **A swap can bring in an ingredient whose weight was 0, with no warning.** A potter may write 0 to
   mean "leave it out", but NOTES.md keeps it on the list, and README.md doesn't mention the case.
   With `Whiting = 50`, `Silica = 60`, `Dolomite = 3` and `Copper oxide = 0` in the base,
   `--without Dolomite` gives the clear glaze `Copper oxide = 0.6`. With real materials, leaving out
   0.8 of lithium carbonate took a lead frit from 0 to 0.996, so a lead-free glaze got 0.011 of PbO.
   The recipe and the table show it, but it's under 0.05. Should an oxide that's new always warn?
2. **Saving a swap at the end of its own recipe blends the two.** On a copy of examples/copper.glaze,
   run `--without Whiting --with Talc`, and append the output with `>>`. The file then gives MgO 0.500
   and CaO 0.500, which is neither glaze, and lists the copper twice, at 0.050. There's no warning.
   It's the same gap as joining with `cat`. Should a second `[base]` in one file warn?
3. **A swap of 16 ingredients over 17 oxides can take 34 s.** The ticket for reworking says that 16
   over 20 "should take a few seconds at most". Save what this Python prints, and name it with
   `--without Lime --with=F{15..0}` in bash:

       print("[base]\nLime = 100\n[ingredient Lime]\nbasis = raw\nloss = 0\nCaO = 100")
       print("[oxides]\nCaO = 56 flux")
       for j in range(16): print(f"O{j} = 60.{j + 1:09} non-flux")
       for i in range(16):
           print(f"[ingredient F{i}]\nbasis = raw\nloss = {92 - 6 * i}\nCaO = 5\nO{i} = 3")
           for j in range(i): print(f"O{j} = 6")

   The answer, `F0 = 2000`, is right, and takes 0.003 s in the order `F{0..15}`. Each ingredient more
   than doubles the time. Molar masses with 3 decimals take 13 s. I don't count it as a bug, since no
   potter would have these materials: moving their percentages by up to 0.1 made it fast again.
4. **Some reworked recipes can't be named with the files that they came from.** README.md says to
   leave out a file that gave additions. But say that green.glaze has both `[ingredient Malachite]`
   and the addition `Malachite = 4%`. Without it, the saved swap is refused for an unknown
   ingredient, and with it, the malachite is reported twice. A swap of a whole file, such as
   examples/celadon.glaze, is refused beside it for a second base. Either has to be split by hand.
5. **`--without` leaves the ingredient among the additions.** With whiting in the base and
   `Whiting = 5` added, `--without Whiting --with Wollastonite` still calls for those 5, with no
   warning. That follows the ticket, but the potter may have run out of it.
