# Notes

## Open questions about the spec
- If the sheet's own file is `old`, with no `.marble`, is `S` and `old` "the name of the sheet's own
  file"? Here a typed name always gets `.marble`, so it saves to old.marble, and asks if that's taken.
- Does a sheet that was saved with no moves count as one "whose moves have all been undone"? Here it
  doesn't, since its file has nothing to lose. It keeps that file for whatever is then made or redone.

## Rules that must always hold
1. Inks never blend. Each spot of the bath shows one ink that I dropped, or bare water.
2. Nothing paints over my ink. A drop, a needle or a comb only moves it, and each ink keeps its area.
3. The picture comes from the full history of drops and strokes, so it stays crisp however long I comb.
4. A resize shows the same design, and every place where I worked is still on the screen.
5. Undo brings back exactly the sheet that was there before.
6. A sheet that I save reopens exactly as it was, and so does every sheet saved so far.
7. My work is never thrown away, and another sheet is never saved over, unless I say so.
   - A sheet with work on it only leaves the tray, other than by undo or redo, if its file holds it at
     that moment, I pressed `d`, or it's rescued.
   - A finished sheet's file is never replaced by work begun on bare water unless I press `y`.

## Other rules
- The bath has no walls, so ink can be pushed off the screen.
- A resize scales the design and never stretches it. The view holds every drop's center and every
  needle's path, but ink that has spread past those may be out of sight in a window of another shape.
- "Crisp" means that inks are never averaged, so a band that's thinner than half a cell shows as specks.
- Each new spot starts from the ink that was picked. An ink that was just picked is used even on top
  of the last drop.
- Going down or right, one of the comb's teeth runs through the cursor. Going up or left, the teeth
  run midway between those tracks, so that back and forth doesn't cancel out.
- One undo takes back a whole pull of the needle, from where it went in, or a whole flick of the
  brush. Clearing and a change of palette can be undone too, and so can a reopened sheet's moves.
  Opening a sheet can't be.
- Any other change to the sheet lifts the needle. A drop or the brush also puts the comb down.
- A new step after an undo discards what could have been redone.
- A change of palette recolors the whole sheet, and is saved with it.
- `.marble` is added to a typed name, which can't contain a `/`.
- A name on the command line gets `.marble` too, unless it already ends so, has a `/` in it, or is
  exactly the name of a file that exists. A folder doesn't count as a file.
- A link that leads out of the working folder can't be opened or saved to. Name its target instead.
- Clearing the bath starts a new sheet, so `s` then asks for a name. Only the sheet that was last
  opened or saved has a file, and it has it again if undo or redo returns to it. In an empty bath,
  `x` does nothing.
- A saved or opened sheet whose moves have all been undone has no file, and nor has whatever is then
  made on that water. Redoing its own first move gives it its file back. A sheet that's only partly
  undone keeps its file. So does one whose file is yet to be made.
- A sheet with no file is unsaved, even if it's the double of one that was saved.
- A save asks first if the file holds anything but the sheet that this tray last opened or saved there.
- `S` with the name of the sheet's own file does just what `s` does, by whatever path or link the
  sheet was opened.
- Quitting, opening or clearing asks first if the sheet is unsaved. `s` saves and then goes ahead, `d`
  goes ahead, and Esc changes nothing. A save that fails or is backed out of calls it off. An empty
  bath has nothing to save.
- Undoing a move counts as giving it up, so moves that only redo could bring back raise no question.
- One undo brings back a cleared sheet, even after `d`, and redoing a clearing doesn't ask.
- Quitting, opening, clearing and the rescue go by what the sheet's file holds at that moment. If it's
  missing, can't be read or holds anything else, the sheet is unsaved. The status row only goes by
  what was last opened or saved.
- After Ctrl-C, a signal or a closed terminal, an unsaved sheet is kept as `rescued-N.marble` in the
  working folder. If that fails, its JSON is printed, and no other folder is tried. A signal waits for
  the screen to close, however long a painting or the terminal takes.
- A message in the last row lasts until the next command, `q`, or the next key in a dialog.
