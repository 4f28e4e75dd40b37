# Notes

## Rules that must always hold
1. Inks never blend. Each spot of the bath shows one ink that I dropped, or bare water.
2. Nothing paints over my ink. A drop, a needle or a comb only moves it, and each ink keeps its area.
3. The picture comes from the full history of drops and strokes, so it stays crisp however long I comb.
4. A resize shows the same design, and every place where I worked is still on the screen.
5. Undo brings back exactly the sheet that was there before.
6. A sheet that I save reopens exactly as it was, and so does every sheet saved so far. Each
   then counts as saved.
7. My work is never thrown away, and another sheet is never saved over, unless I say so.
   - A sheet with work on it only leaves the tray, other than by undo or redo, if its file holds it at
     that moment, I pressed `d`, or it's rescued.
   - A finished sheet's file is never replaced by work begun on bare water unless I press `y`.
8. A print depends only on the sheet, never on the window or terminal. Each pixel is bare water or the
   one ink at its center, from the full history, as on the screen.
9. A print is written whole or not at all, and replaces no file unless I press `y`.
10. A print made by `--print` has just the pixels that the tray would give that sheet.
11. Printing by `--print` never changes, starts or rescues a sheet.
12. No name, tool or palette hides `unsaved` in a status row of 20 columns or more.
13. A save through a link asks just when a save to its target would, and a link gives no way out of
    the working folder.
14. Finding out whether a print can be written leaves no file behind, and changes none.

## Other rules
These are the ones that neither SPEC.md nor README.md gives.

### Tools and undo
- Each new spot starts from the ink that was picked. An ink that was just picked is used even on top
  of the last drop.
- Going down or right, one of the comb's teeth runs through the cursor. Going up or left, the teeth
  run midway between those tracks, so that back and forth doesn't cancel out.
- Any change to the sheet but its own pull lifts the needle, and so do `u` and `r` even if they find
  nothing to do. A drop or the brush also puts the comb down, and `P` puts down either.
- In an empty bath, `x` does nothing and `P` only says that there's nothing to print, so the tool stays
  in hand. A bath that has been combed but has no ink isn't empty, and prints as bare water.
- One undo takes back a whole flick of the brush, a change of palette, a laying of the paper, or a
  clearing, even after `d`. A reopened sheet's moves can be undone one by one. A new step after an undo
  discards what could have been redone.

### The screen
- If the status row doesn't fit, the sheet's name gives way first, and ends in `…` if any of it
  shows. Then the rest gives way to `unsaved`, from the right.
- A message in the last row lasts until the next command, `q`, or the next key in a dialog.

### Names and links
- Spaces around a typed name are dropped, and `.marble` or `.png` is added unless it already ends so.
  An empty name, the extension alone or one with `/` is refused. So if the sheet's own file is `old`,
  with no `.marble`, `S` and `old` saves to old.marble, and asks if that's taken.
- A name on the command line gets `.marble` too, unless it already ends so, has a `/` in it, or is
  exactly the name of a file that exists. A folder doesn't count as a file.
- A save through a link writes the file that the link then leads to, or makes it if it's missing, and
  leaves the link a link, however the sheet was opened or named. A message about trouble with that file
  may name it, and not the link. If the link leads out, opening, saving or printing gives just one line,
  in the last row or on standard error, which names the sheet and says
  `a link leads out of the working folder`.

### Saving
- Only the sheet that was last opened or saved has a file, and it has it again if undo or redo returns
  to it. Clearing the bath starts a new sheet, so `s` then asks for a name.
- A saved or opened sheet whose moves have all been undone has no file, and nor has whatever is then
  made on that water. Redoing its own first move gives it its file back. A sheet that's only partly
  undone keeps its file. So does one whose file is yet to be made, and one that was saved with no
  moves, since its file has nothing to lose.
- For quitting, opening, clearing and the rescue, a sheet with moves is unsaved unless its own file can
  be read at that moment and holds just that sheet, palette and paper included. So one with no file is
  unsaved, even if it's the double of one that was saved. An empty bath has nothing to save.
- At the question about an unsaved sheet, `s` saves and then goes ahead, `d` goes ahead, and Esc changes
  nothing. A save that fails or is backed out of calls it off.
- A save asks first if the file holds anything but the sheet that this tray last opened or saved there.
  `S` with the name of the sheet's own file does just what `s` does, by whatever path or link the
  sheet was opened.
- A signal that rescues waits for the screen to close, however long a painting or the terminal takes.

### The paper
- Its short side is 1, 2, 3, 4, 5, 6, 8, 12 or 16 widths of a drop. Turning and sizing keep its center.
- A step moves it a twentieth of its short side. It only stops where the bath's coordinates end, about
  4,000 drop widths out.
- While it's in hand, the view stays centered on the bath, and zooms out just enough to hold it too.
- Putting it away forgets the adjustments. Every command that doesn't work on the paper, apart from
  `?`, does that first, even one that's then backed out of. `t` and Enter are only commands while it's
  in hand.
- Once Enter has laid it, it stays laid if the name is backed out of, and through a clearing. Laying it
  as it was changes nothing, not even what can be redone.
- New sheets, and those saved before there was paper, have wide paper of size 4 at the bath's center.

### Printing
- A print has no outline or cursor. Its name starts as the sheet's own, without folder or `.marble`,
  and `--print` refuses a sheet if that name won't do.
- If a print's name is taken, before it's painted or by the time it's done, the tray asks, and `n` asks
  for another name, starting from nothing. A `y` doesn't cover a file that changes during the painting,
  so the question is then asked again. `--print` can't ask, so it keeps the file and counts the sheet as
  not printed, even if the file is an earlier print of the same run.
- A print isn't written through a link, or over a folder or a pipe, even after `y`. Such a print, or one
  that permissions already forbid, is refused within about a second, though a name that's taken is
  asked about first. The tray then asks for another name, as `n` does.
- While a print is being made, Esc calls it off within about a second, and other keys are ignored.
  Ctrl-C, a signal or a closed terminal calls it off too. The last row then names the file, or says
  why there's none.
- `--print` reads each sheet when its turn comes. If it's stopped, the sheets that are left are named as
  called off. If its `Printed` line can't be written, standard error says so, and the print still counts.
- `--print` with no name is a usage error, and so are two names without it.
