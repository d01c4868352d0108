# Reviews

## 2027-01-08, of 09b82a7

One bug was found, and it needs a save to have failed first.

### What was tried

All of it was on the release build, in Chromium, with mouse, key and touch events.

- 72 tracings of 18 floors, from exact ones to scribbles, against a separate calculation from
  README.md's tables. The score, the four counts, the branches and the bulge agreed every time. With
  every branch found, no two labels overlapped on a 390 by 800 phone.
- 282 random steps in two tabs: strokes, Undo, Redo, washing, lifting, zooming, changing floors,
  removing rows and reloading. No step changed another floor or a lifted result. Both tabs showed
  what was saved, and the rows and the focus were right after each removal.
- Double clicks and double taps on "Remove", "Remove it", "Lift the tiles" and "Next floor", and
  shortcuts under an open dialog. None did anything that wasn't asked for.
- Sorting, a notebook of 2,500 floors, small and sideways phones, odd addresses, Back to a page that
  missed two removals, a pinch, a right drag, a stroke let go outside the frame, and the tree's dot.
- Storage that's full, cleared or cut short, and a tab that's still running the previous build.

### Bug: after one failed save, a tab can stop saving even though there's room again

1. Chalk olive 1. Then in tab A, on fig 2, tap the chalk at (8, 8). Open tab B on cypress 1.
2. Fill the site's local storage with another key. In A, tap at (12, 8). It rightly says "Your
   changes couldn't be saved on this device." Dismiss that.
3. Make room: in B, remove Olive 1, and then delete the other key.
4. In A, tap at (16, 8), lift the tiles, press "Next floor", and chalk fig 3. Open the notebook.
5. Reload A on fig 2.

**The right answer.** There's room from step 3 on, so step 4's work should be saved, as it is when
there's no second tab. If it can't be, the player should be told again. And Olive 1 should go from
A's notebook, since README.md says "The row goes at once, in every tab".

**What it did.** At step 4, A lists Fig 3, Fig 2 with its score, and the removed Olive 1. It gives
no warning, and saves none of it. After the reload, fig 2 is unlifted with "4 tiles chalked", so it
can be lifted again, and fig 3's chalk is gone.

Any save in B will do in place of the removal, even "Skip this floor". If the first notice isn't
dismissed it stays up, and the work is lost just the same.

### For the owner to decide

README.md names each of these gaps, and each was seen.

- **A removed score isn't gone, and its row can't be had back.** Remove a lifted Cypress 1, and open
  that floor. It still shows its score, and can't be played again. Nothing restores the row of a good
  score that's removed by mistake, and the question doesn't say so. Its chalk stays saved too, so
  removing lifted rows makes no room in a full storage.
- **A tab from before this ticket brings removed rows back.** Remove a lifted Cypress 1, and then
  chalk fig 3 in a tab that's still running the previous build. Cypress 1 is listed again in the new
  tab, against the ticket's "doesn't come back while I play other floors".
- **A notebook that's cut short loses its sound entries too.** The player is warned, and the text is
  kept as "notebook.unread", but nothing on the page can bring it back.
- **Two tabs that save at the same instant lose one stroke, with no warning.** With a short notebook,
  that happened in 15 of 15 scripted tries, and in none of 15 with the saves 10 ms or more apart. One
  player is unlikely to meet it.

## 2027-01-08, a second look, of 8aa3882

Three small bugs were found. None of them loses saved work that Undo can't bring back. The code
hasn't changed since the review above, so its bug and its gaps still stand, and weren't tried again.

### What was tried

It was all on the release build, in Chromium, except the two sweeps of floors, which ran natively.

- A long session of 90 floors, 100 slides and 30 lifts. The memory leveled off, and nothing slowed.
- 360 random steps of zooming, sliding, drawing and resizing on 12 floors, some while the tiles were
  flying. Each floor's canvases then matched those after a reload, pixel for pixel.
- Storage that the browser blocks, a notebook that's damaged twice or with no room for its copy, and
  one tab that leaves and comes back after a failed save. No chalk or damaged text was lost, except
  as README.md says.
- Double clicks on the buttons that close a dialog, both mouse buttons at once, a pen, Caps Lock,
  keys after the focused button has gone, and the site in a subfolder.
- The faintest tile of floors 41 to 340 of each tree. Every one alters the picture. With the lamp 4
  tiles away, the least was 30 pixels by 24 levels, on olive 41.
- The places of the labels on all 29,997 floors, and their fit at eight sizes of screen.

### Bug 1: a double click that closes a dialog chalks or wipes the floor under it

1. On a clean fig 1, in a 1280 by 800 window, take the chalk and tap at (35, 5). That's 3 tiles.
2. Open the notebook, and double-click "Close".

**The right answer.** It's still "3 tiles chalked", since the player only closed the notebook. A
second tap that lands on "Lift the tiles" in this way is rightly ignored.

**What it did.** It said "7 tiles chalked", and saved them. The new ones are where the button was.
With the sponge in hand, it wiped 4 chalked tiles there. Undo mends it if the player notices.

A double tap does the same on a 390 by 800 phone. So does the notebook's link to the floor that's
shown, and so does "Close" in "How to play" at 1280 by 720.

### Bug 2: a right drag draws, if it starts before the left button is up

1. On a clean fig 1, take the chalk and zoom in once.
2. Draw from (14, 14) to (18, 14), which chalks 7 tiles. Press the right button, and then let go of
   the left.
3. With only the right button down, drag to (18, 24), and let go.

**The right answer.** The stroke ends with the left button, at "7 tiles chalked". README.md says that
a drag with the right button slides the floor, and that sliding never changes the chalk. That's what
happens if the left button comes up first.

**What it did.** The view stayed put, and the right drag drew a line, for "18 tiles chalked". Undo
takes back the wanted stroke along with it.

### Bug 3: on a few floors, a label stands on the wrong branch

Open `?tree=cypress&floor=4470`, lift with no chalk, and look at the left edge.

**The right answer.** "too deep" is by the gray branch, or is otherwise plainly its label.

**What it did.** "too deep" sits on a copper branch that was missed, 5.6 tile widths from the gray
one. The two labels beside the gray branch both say "missed". The colors and the figures are right.

It's rare. On 14 floors, a label is over 3 tile widths from its own branch, and nearer to another.
Cypress 4213 and 8168 are the next worst.

### For the owner to decide

- **By keyboard, the chalk starts at the tree only on the first floor.** On fig 1, press C and the
  right arrow 30 times, skip the floor by keyboard, and press C and Space. That chalks at
  (15, 20.55), where the chalk was left, though fig 2's tree is at (42, 25.96). The ticket on zooming
  has the chalk start at the tree, but only speaks of a fresh page.
- **Labels overlap on very small and very tall screens.** README.md says that their fit is tested
  only at a laptop's size. With cypress 1 to 8 chalked all over, some overlapped on 3 floors at 320 by
  568, and on 6 at both 667 by 375 and 1440 by 2560. The worst was 21 pixels, on the tall screen.
