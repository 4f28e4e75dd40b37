# Reviews

## 2027-01-06, of 9db7ab0
I ran the built program in tmux, and by `--print` with no terminal. I tried:
- Saving, clearing, undo, redo and opening in many orders, two trays on one file, and a file or the
  working folder removed while in use.
- Files that are cut short, empty, doubled, pipes, folders or links, and names with spaces, quotes,
  control characters, bytes that aren't UTF-8, or the greatest length.
- Windows from 1 by 1 to 200 by 50, a resize during a pull, pasted text, typing ahead, and signals.
- A sheet with every tool printed both ways, which gave the same bytes, one sheet named twice, and a
  print's name taken while it's being made.
- 20,000 drops, 20,000 needle steps, and numbers at the ends of their ranges.

I saw no panic, wrong picture or undue wait. I didn't try file permissions, since I ran as root.

### Bugs
1. **A sheet that's opened through a link in the working folder can't be saved to its file.**
   - Input: save a sheet as `tulips`, and run `ln -s tulips.marble latest.marble`. Start with
     `marble latest`, or choose `latest` with `o`. Press Space and `s`. Then try `S tulips`.
   - Right answer: both save to tulips.marble. NOTES.md only bars a link that leads out of the
     working folder, and has `S` with the file's own name work "by whatever path or link the sheet was
     opened". `marble latest.marble` stands for the same file, and there both do save.
   - What it did: the sheet opens, but `s`, `S tulips`, `S latest` and `s` at the question on quitting
     all say `Not saved: ./latest.marble: access is denied`. Nothing is lost, but the work can't be
     put back in its file while the tray has it by that name.
2. **`--print` gives two lines for a link that leads out of the working folder.**
   - Input: make out.marble a link to a sheet outside the working folder, and run `--print out` or
     `--print out.marble`. `--print ext/one.marble`, where ext is a link to such a folder, does it too.
   - Right answer: one line on standard error that names the sheet and says why, as the ticket and
     NOTES.md say.
   - What it did: first a line of over 300 characters that tells the marbler to edit package.stet,
     and then one that only says `access is denied`. After `o` on that link, the tray leaves the same
     advice on the terminal when it quits.

### For the owner to decide
README.md or NOTES.md names each of these gaps, or comes close to it. I saw each one.
- **Undo can lose unsaved work with no question.** `b b b u u u q` quits at once, and a drop in place
  of the `q` leaves nothing to redo. Holding `u` too long is enough.
- **Redoing a clearing doesn't read the file.** Open `a`, press `x u`, remove a.marble, and press
  `r q`. It quits, and the only copy is gone.
- **Not every signal keeps the sheet.** README.md and NOTES.md say "a signal". SIGINT, SIGTERM, SIGHUP
  and SIGQUIT rescue it, but SIGUSR1, SIGUSR2 and SIGALRM lose it, as `kill -9` does.
- **The rescue has no second folder.** If the working folder is gone and the terminal then closes, the
  unsaved sheet is lost.
- **A `y` covers what's there when it's pressed.** A PNG that's rewritten while "Replace the file?" is
  on the screen is replaced with no second question. That question also doesn't say when the file is
  the sheet's own, as after `marble c.png`.
- **`--print` leaves an old print in place.** After a sheet is reworked, it reports that the name is
  taken and exits with 1, so a folder's prints can't be refreshed in one command. This is the first
  open question in NOTES.md.

## 2027-01-06, a second look, of fcd5fa7
The code is as it was for the review above, so its two bugs are still open. I ran the built program in
tmux and on a bare pseudo-terminal, and tried what that review didn't:
- Read-only and unreadable sheets, prints and folders, as root without its power to override
  permissions. Also hard, absolute and dangling links, and a working folder that's renamed while in use.
- A kill and a disk error during a save and a print, and a limit on a file's size.
- Ctrl-Z and then `fg`, `bg`, `kill` or a closed terminal. `--print` under `nohup`, into `head`, with
  closed outputs, and from a pipe.
- Windows up to 960 by 270. In those up to 640 by 180, held keys, a dragged resize and Esc during a
  print, on a sheet of 2,000 needle steps. That sheet's print had the same bytes from three windows.
- Each ink's area in three prints, which was right to 0.2% after the needle and 1.3% after 16 combings.
- 30,000 random keys with resizes, function keys, a list of 43 sheets, several kinds of terminal, and
  sheets with a byte order mark, CRLF, or unknown or doubled fields.

I saw no panic, lost sheet or wrong picture. Both bugs are small.

### Bugs
1. **A sheet with a long name looks saved when it isn't.**
   - Input: at 80 by 24, press Space, save as `tulips for my mother`, and press `b`.
   - Right answer: the status row says `unsaved`, as it does for a sheet named `tulips`. That word is
     the screen's only sign of unsaved work, so a row without it says that the sheet is saved.
   - What it did: the row ends at `tulips for my mother.marble`, just as it does for the saved sheet.
     The word is cut short once a name has 12 characters, and is gone at 18. `q` still asks.
2. **`x` in an empty bath lifts the needle.**
   - Input: start with a clear bath, and press `n x`.
   - Right answer: the needle stays in. NOTES.md says "In an empty bath, `x` does nothing."
   - What it did: the status row goes from `needle` back to `drop`. Nothing is lost.

### For the owner to decide
- **A print that can't be written is painted in full first.** In a read-only folder, `--print a b c` on
  three sheets of 2,000 needle steps worked for 100 s, and gave `access is denied` for each. In the
  tray, `y` over a read-only PNG painted for 41 s and then dropped the print, with no offer of another
  name.
- **With 16 colors or `NO_COLOR`, `p` changes nothing in the bath.** Only the palette's name changes,
  yet the palette is saved and decides the print's colors. NOTES.md says that it "recolors the whole
  sheet".
- **A long path hides why a save failed.** At 80 columns, the row was
  `Not saved: Pictures/marbling/2027/january/tulips-for-my-mother.marble: no such …`.
- **"Not saved" can follow a save that did replace the file.** I saw it when a disk error came at the
  write's last sync. `--print` then exits with 1 but leaves its PNG, so a second run finds the name taken.
