# Reviews

## 2027-01-08, of 09b82a7

One bug was found, and it needs a save to have failed first.

### What was tried

All of it was on the release build, in Chromium, with mouse, key and touch events.

- 72 tracings of 18 floors, from exact ones to scribbles, against a separate calculation from
  README.md's tables. The score, the four counts, the branches and the bulge agreed every time. With
  every branch found, no two labels overlapped on a 390 by 800 phone.
- 282 random steps in two tabs: strokes, Undo, Redo, washing, lifting, zooming, changing floors,
  removing rows and reloading. No step changed another floor or a lifted result. Both tabs showed
  what was saved, and the rows and the focus were right after each removal.
- Double clicks and double taps on "Remove", "Remove it", "Lift the tiles" and "Next floor", and
  shortcuts under an open dialog. None did anything that wasn't asked for.
- Sorting, a notebook of 2,500 floors, small and sideways phones, odd addresses, Back to a page that
  missed two removals, a pinch, a right drag, a stroke let go outside the frame, and the tree's dot.
- Storage that's full, cleared or cut short, and a tab that's still running the previous build.

### Bug: after one failed save, a tab can stop saving even though there's room again

1. Chalk olive 1. Then in tab A, on fig 2, tap the chalk at (8, 8). Open tab B on cypress 1.
2. Fill the site's local storage with another key. In A, tap at (12, 8). It rightly says "Your
   changes couldn't be saved on this device." Dismiss that.
3. Make room: in B, remove Olive 1, and then delete the other key.
4. In A, tap at (16, 8), lift the tiles, press "Next floor", and chalk fig 3. Open the notebook.
5. Reload A on fig 2.

**The right answer.** There's room from step 3 on, so step 4's work should be saved, as it is when
there's no second tab. If it can't be, the player should be told again. And Olive 1 should go from
A's notebook, since README.md says "The row goes at once, in every tab".

**What it did.** At step 4, A lists Fig 3, Fig 2 with its score, and the removed Olive 1. It gives
no warning, and saves none of it. After the reload, fig 2 is unlifted with "4 tiles chalked", so it
can be lifted again, and fig 3's chalk is gone.

Any save in B will do in place of the removal, even "Skip this floor". If the first notice isn't
dismissed it stays up, and the work is lost just the same.

### For the owner to decide

README.md names each of these gaps, and each was seen.

- **A removed score isn't gone, and its row can't be had back.** Remove a lifted Cypress 1, and open
  that floor. It still shows its score, and can't be played again. Nothing restores the row of a good
  score that's removed by mistake, and the question doesn't say so. Its chalk stays saved too, so
  removing lifted rows makes no room in a full storage.
- **A tab from before this ticket brings removed rows back.** Remove a lifted Cypress 1, and then
  chalk fig 3 in a tab that's still running the previous build. Cypress 1 is listed again in the new
  tab, against the ticket's "doesn't come back while I play other floors".
- **A notebook that's cut short loses its sound entries too.** The player is warned, and the text is
  kept as "notebook.unread", but nothing on the page can bring it back.
- **Two tabs that save at the same instant lose one stroke, with no warning.** With a short notebook,
  that happened in 15 of 15 scripted tries, and in none of 15 with the saves 10 ms or more apart. One
  player is unlikely to meet it.
