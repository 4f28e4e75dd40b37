# Reviews

## 2027-01-06, of 9db7ab0
I ran the built program in tmux, and by `--print` with no terminal. I tried:
- Saving, clearing, undo, redo and opening in many orders, two trays on one file, and a file or the
  working folder removed while in use.
- Files that are cut short, empty, doubled, pipes, folders or links, and names with spaces, quotes,
  control characters, bytes that aren't UTF-8, or the greatest length.
- Windows from 1 by 1 to 200 by 50, a resize during a pull, pasted text, typing ahead, and signals.
- A sheet with every tool printed both ways, which gave the same bytes, one sheet named twice, and a
  print's name taken while it's being made.
- 20,000 drops, 20,000 needle steps, and numbers at the ends of their ranges.

I saw no panic, wrong picture or undue wait. I didn't try file permissions, since I ran as root.

### Bugs
1. **A sheet that's opened through a link in the working folder can't be saved to its file.**
   - Input: save a sheet as `tulips`, and run `ln -s tulips.marble latest.marble`. Start with
     `marble latest`, or choose `latest` with `o`. Press Space and `s`. Then try `S tulips`.
   - Right answer: both save to tulips.marble. NOTES.md only bars a link that leads out of the
     working folder, and has `S` with the file's own name work "by whatever path or link the sheet was
     opened". `marble latest.marble` stands for the same file, and there both do save.
   - What it did: the sheet opens, but `s`, `S tulips`, `S latest` and `s` at the question on quitting
     all say `Not saved: ./latest.marble: access is denied`. Nothing is lost, but the work can't be
     put back in its file while the tray has it by that name.
2. **`--print` gives two lines for a link that leads out of the working folder.**
   - Input: make out.marble a link to a sheet outside the working folder, and run `--print out` or
     `--print out.marble`. `--print ext/one.marble`, where ext is a link to such a folder, does it too.
   - Right answer: one line on standard error that names the sheet and says why, as the ticket and
     NOTES.md say.
   - What it did: first a line of over 300 characters that tells the marbler to edit package.stet,
     and then one that only says `access is denied`. After `o` on that link, the tray leaves the same
     advice on the terminal when it quits.

### For the owner to decide
README.md or NOTES.md names each of these gaps, or comes close to it. I saw each one.
- **Undo can lose unsaved work with no question.** `b b b u u u q` quits at once, and a drop in place
  of the `q` leaves nothing to redo. Holding `u` too long is enough.
- **Redoing a clearing doesn't read the file.** Open `a`, press `x u`, remove a.marble, and press
  `r q`. It quits, and the only copy is gone.
- **Not every signal keeps the sheet.** README.md and NOTES.md say "a signal". SIGINT, SIGTERM, SIGHUP
  and SIGQUIT rescue it, but SIGUSR1, SIGUSR2 and SIGALRM lose it, as `kill -9` does.
- **The rescue has no second folder.** If the working folder is gone and the terminal then closes, the
  unsaved sheet is lost.
- **A `y` covers what's there when it's pressed.** A PNG that's rewritten while "Replace the file?" is
  on the screen is replaced with no second question. That question also doesn't say when the file is
  the sheet's own, as after `marble c.png`.
- **`--print` leaves an old print in place.** After a sheet is reworked, it reports that the name is
  taken and exits with 1, so a folder's prints can't be refreshed in one command. This is the first
  open question in NOTES.md.
