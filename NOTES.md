# Notes

## Open questions about the spec
- "A resize shows the same design" doesn't say what happens when the window changes shape. Here the
  design is scaled and never stretched, and the spare room shows more of the bath.

## Rules that must always hold
1. Inks never blend. Each spot of the bath shows one ink that I dropped, or bare water.
2. Nothing paints over my ink. A drop, a needle or a comb only moves it, and each ink keeps its area.
3. The picture comes from the full history of drops and strokes, so it stays crisp however long I comb.
4. A resize shows the same design, and every place where I worked is still on the screen.
5. Undo brings back exactly the sheet that was there before.
6. A sheet that I save reopens exactly as it was.
7. My work is never thrown away, and another sheet is never saved over, unless I say so.

## Other rules
- One undo takes back a whole pull of the needle, from where it went in. Undo, redo, a drop and
  clearing all lift the needle.
- A new step after an undo discards what could have been redone.
