# Notes

## Rules that must always hold
1. Inks never blend. Each spot of the bath shows one ink that I dropped, or bare water.
2. Nothing paints over my ink. A drop, a needle or a comb only moves it, and each ink keeps its area.
3. The picture comes from the full history of drops and strokes, so it stays crisp however long I comb.
4. A resize shows the same design, and every place where I worked is still on the screen.
5. Undo brings back exactly the sheet that was there before.
6. A sheet that I save reopens exactly as it was, and so does every sheet saved so far. Each
   then counts as saved.
7. My work is never thrown away, and another sheet is never saved over, unless I say so.
   - A sheet with work on it only leaves the tray, other than by undo or redo, if its file holds it at
     that moment, I pressed `d`, or it's rescued.
   - A finished sheet's file is never replaced by work begun on bare water unless I press `y`.
8. A print depends only on the sheet, never on the window or terminal. Each pixel is bare water or the
   one ink at its center, from the full history, as on the screen.
9. A print is written whole or not at all, and replaces no file unless I press `y`.
10. A print made by `--print` has just the pixels that the tray would give that sheet.
11. Printing by `--print` never changes, starts or rescues a sheet.
12. No name, tool or palette hides `unsaved` in a status row of 20 columns or more.
13. A save through a link asks just when a save to its target would, and a link gives no way out of
    the working folder.
14. Finding out whether a print can be written leaves no file behind, and changes none.

## Other rules
- The bath has no walls, so ink can be pushed off the screen.
- A resize scales the design and never stretches it. The view holds every drop's center and every
  needle's path, but ink that has spread past those may be out of sight in a window of another shape.
- "Crisp" means that inks are never averaged, so a band that's thinner than half a cell shows as specks.
- Each new spot starts from the ink that was picked. An ink that was just picked is used even on top
  of the last drop.
- Going down or right, one of the comb's teeth runs through the cursor. Going up or left, the teeth
  run midway between those tracks, so that back and forth doesn't cancel out.
- One undo takes back a whole pull of the needle, from where it went in, or a whole flick of the
  brush. Clearing, a change of palette and laying the paper differently can be undone too, and so can
  a reopened sheet's moves. Opening a sheet can't be.
- Any other change to the sheet lifts the needle, and so do `u` and `r` even if they find nothing to
  do. A drop or the brush also puts the comb down.
- A new step after an undo discards what could have been redone.
- A change of palette recolors the whole sheet, and is saved with it.
- `.marble` is added to a typed name, which can't contain a `/`. So if the sheet's own file is `old`,
  with no `.marble`, `S` and `old` saves to old.marble, and asks if that's taken.
- A name on the command line gets `.marble` too, unless it already ends so, has a `/` in it, or is
  exactly the name of a file that exists. A folder doesn't count as a file.
- A save through a link writes the file that the link then leads to, and leaves the link a link,
  however the sheet was opened or named. If that file is missing, the save makes it. A message about
  trouble with that file may name it, and not the link.
- A link that leads out of the working folder can't be opened, saved to or printed. Name its target
  instead. Just one line says so, in the last row or on standard error. It names the sheet, and says
  `a link leads out of the working folder`.
- Clearing the bath starts a new sheet, so `s` then asks for a name. Only the sheet that was last
  opened or saved has a file, and it has it again if undo or redo returns to it. In an empty bath,
  `x` does nothing, so the needle stays in.
- A saved or opened sheet whose moves have all been undone has no file, and nor has whatever is then
  made on that water. Redoing its own first move gives it its file back. A sheet that's only partly
  undone keeps its file. So does one whose file is yet to be made, and one that was saved with no
  moves, since its file has nothing to lose.
- A sheet with no file is unsaved, even if it's the double of one that was saved.
- A save asks first if the file holds anything but the sheet that this tray last opened or saved there.
- `S` with the name of the sheet's own file does just what `s` does, by whatever path or link the
  sheet was opened.
- Quitting, opening or clearing asks first if the sheet is unsaved. `s` saves and then goes ahead, `d`
  goes ahead, and Esc changes nothing. A save that fails or is backed out of calls it off. An empty
  bath has nothing to save.
- Undoing a move counts as giving it up, so moves that only redo could bring back raise no question.
- One undo brings back a cleared sheet, even after `d`, and redoing a clearing doesn't ask.
- Quitting, opening, clearing and the rescue go by what the sheet's file holds at that moment. If it's
  missing, can't be read or holds anything else, the sheet is unsaved. The status row only goes by
  what was last opened or saved.
- After Ctrl-C, a closed terminal, SIGINT, SIGTERM, SIGHUP or SIGQUIT, an unsaved sheet is kept as
  `rescued-N.marble` in the working folder. If that fails, its JSON is printed, and no other folder is
  tried. Those signals wait for the screen to close, however long a painting or the terminal takes. Any
  other that ends the program, such as SIGUSR1, SIGALRM or SIGKILL, rescues nothing.
- If the status row doesn't fit, the sheet's name gives way first, and ends in `…` if any of it
  shows. Then the rest gives way to `unsaved`, from the right.
- A message in the last row lasts until the next command, `q`, or the next key in a dialog.

## The paper and the print
- `P` takes the paper from where it was last laid, and puts down the needle or comb. In an empty bath
  it only says that there's nothing to print. A bath that has been combed but has no ink isn't empty,
  as for `x` and `q`, so it gives a print of bare water.
- The paper is wide, tall or square, and its print is 3508 by 2480, 2480 by 3508 or 2480 by 2480
  pixels. Its short side is 1, 2, 3, 4, 5, 6, 8, 12 or 16 widths of a drop of the starting size.
  Turning and sizing keep its center.
- A step moves it a twentieth of its short side, and the cursor stays put. It only stops where the
  bath's coordinates end, about 4,000 drop widths out.
- While it's in hand, the view stays centered on the bath, and zooms out just enough to hold it too.
- Esc or `P` puts it away, and forgets the adjustments. Every other command but `?` does that first,
  even one that's then backed out of. `t` and Enter are only commands while it's in hand.
- Enter lays it, and it stays laid if the name is backed out of. Laying it as it was changes nothing,
  not even what can be redone. Paper never moves ink.
- The paper is saved with the sheet, and left by clearing. New sheets, and those saved before there
  was paper, have wide paper of size 4 at the bath's center.
- A print is a PNG in the working folder, at 300 dots to the inch and not mirrored. It has the
  palette's true colors, and no outline or cursor.
- Its name starts as the sheet's own, without folder or `.marble`. Spaces around it are dropped, and
  `.png` is added unless it already ends so. An empty name, `.png` alone or one with `/` is refused.
- If the name is taken, before the print is made or by the time it's done, that's asked about. `n`
  asks for another name, starting from nothing, and a print that's done isn't made again.
- A `y` doesn't cover a file that changes while the print is being made. The question is asked again
  about what's there by then.
- A print isn't written through a link, or over a folder or a pipe, even after `y`.
- Such a print, or one that permissions already forbid, is refused within about a second, in the tray
  and by `--print`. A name that's taken is still asked about first.
- Whenever the tray can't write a print, early or late, it says why and asks for another name, as `n`
  does. Esc then gives the print up.
- While a print is being made, Esc calls it off within about a second, and other keys are ignored.
  Ctrl-C, a signal or a closed terminal calls it off too. The last row then names the file, or says
  why there's none.
- Printing isn't saving. The sheet keeps its own file, and an unsaved sheet stays unsaved.

## Printing from the command line
- `--print` prints the saved sheets that it names, in order, with no tray, keys or terminal. Each name
  stands for the file that it would open, and is read when its turn comes.
- Each print has the sheet's saved paper and palette, and the name that the tray would offer. As it's
  written, one line such as `Printed ./heart.png` goes to standard output. If that line can't be
  written, standard error says so, and the print still counts.
- A sheet gets no print if it's missing, unreadable, not a sheet or without moves, or if its print's
  name is refused or taken, even by an earlier print of the same run. One line on standard error
  names each sheet that isn't printed and says why, and the rest are still printed.
- If a print's name is taken, the file is kept, since there's nobody to press `y`. That sheet counts as
  not printed. To print it afresh, remove the old print.
- The exit code is 0 if every sheet was printed, and otherwise 1. It's 2 for `--print` with no name,
  and for two names without it.
- Ctrl-C or a signal stops it within about a second. Finished prints stay, and the sheets that are
  left are named as called off. It then ends by that signal, and not with 1, so that a script that runs
  it stops too.
