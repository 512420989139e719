# Reviews

## 2027-01-09, of c795159

I tried the built page in Chromium, with real key, mouse and touch events, in windows from 320 to 1366 pixels wide.

- I opened 70 random booked gigs by their links, and compared them with a solver written for this review. All 66 pars agreed, and each route finished its gig, some with a reload halfway. The four with no finish were refused.
- I took some 1,400 random steps in the editor, by mouse, finger and keys. The picture and the rows always agreed, and a reload kept the draft and its par. I also tried flicks, Escape with the focus in each kind of field, and a change of cab in the middle of a reordering.
- The hardest draft that I could find, with 85,000 positions, was answered in under two seconds. After thirty quick drops on it, the answer took two.
- I also tried full and damaged storage, two tabs editing one gig, broken links, Back and Forward, odd titles, keys under a dialog, and the editor offline.

### Bugs

1. **With storage full, renaming a saved gig and then changing it deletes it, with its best score and its moves.**
   - Input: book from gig 1, call it "Mine" and save. Finish it with `E>NNN1`, open it again, and play `E>`. Now fill the site's local storage. Edit the gig, call it "Mine, renamed" and save. Edit it again, press "Move the bass down" and save. Reload.
   - Right: Your gigs still has "Mine", with a best of 6 and 2 moves in. README.md says that if storage is full, "a gig that it was to replace is kept". It is kept if the renaming is left out.
   - Seen: Your gigs is empty, and the gig, its best and its moves are gone from storage. The page had said that the new gig wasn't saved, but not that the saved one would be lost too. `set_storage_full(true)` shows the same in a page test.

2. **Typing a start's name in a rider's row also moves a third rider, and doesn't say so.**
   - Input: book from gig 11, put the focus on Cleo's start without opening its list, and type `Seat A` on the keyboard.
   - Right: Cleo is in A, Otis is in F, and Nana is still in G. That's the ticket's case 5, and the ticket says that the row is how a trade is done by keyboard. Typing the same with the list open gives that.
   - Seen: Cleo is in A, Otis in G and Nana in F. The page says only "Cleo and Otis traded places.", so the wrong puzzle is easily saved. From gig 12, the same keys leave the cat in I and Junior in H, where the cat should be in H and Junior still in I.

3. **An arrow key can take back a trade that a later change had settled.** This one is slight, and needs both a keyboard and a touch screen.
   - Input: book from gig 11, and press Up in Cleo's start, so that she's in E and Dot is in F. With a finger, drag Otis from A to B, and then back to A. Press Up again.
   - Right: Cleo is in D, the cat is in E, and Dot is still in F. README.md says that "another change to the puzzle settles the trade".
   - Seen: Dot is back in E, and the cat is in F.

### For the owner to decide

These could hurt a player, but no rule forbids them.

- One click on another cab can lose work, and there's no undo. From gig 12, choose Bubble car and then Van: five riders are gone, and so are the choices that the small cab lacked. The page names the riders but not the choices, and only Cancel gets them back, at the cost of the whole draft.
- All of the best scores are saved together, so damage to one costs the rest. With `{"best":{"Sound Check":6,"Scoot Over":7,"Giant Steps":"x"}}` under `scores`, the set list says "0 of 36 stars" with no warning, and the next finish starts a new record. The old text is put aside under `scores.unread`, but the page never offers it.
- If two tabs edit one gig, and the first saves a change to its puzzle, a new title from the second adds the old puzzle as a separate gig. It has no best score, and that editor gave no warning.
- Opening a row's list of starts, moving through it by the arrow keys and pressing Escape makes the trade. Chromium does that with any select, but here it moves a second rider, and Escape calls off a drag.
- A title that's only a zero-width space (U+200B) is accepted, and gives a gig with no visible name.

## 2027-01-09, a second review, of 52b5227

The code is the same as in the review above, so its bugs are still open. That one looked mostly at the editor and at storage, and this one mostly at play. I used the release build in Chromium, with real key, mouse and touch events.

- I took 5,040 steps, mostly random, in the twelve gigs and 60 random booked ones, beside a model of the rules written for this review. After each one, the list, the meter, the doors, the folded seats and the places of the bass and the riders all agreed with it.
- The model also agreed with 228 hints on how many moves there were to make or to undo. Of those, 22 were in lost games.
- I finished each of the twelve in par with every slide and pivot dragged, once by mouse and once by finger.
- I also tried double clicks, Caps Lock, a held Enter, a title typed through an input method, choices typed by their letters, and every change from one cab to another. So too a run of 10,000 moves, storage that's blocked, Back after another tab has played, a larger font, high contrast, and the result card on sixteen small screens.

I found no wrong move, wrong hint or silent loss of data. I didn't try another browser or a real phone, or listen to the sound.

### Bugs

1. **A door that's beside the bass's neck ignores clicks on half of itself, and on all of itself once it's shut.**
   - Input: in gig 4, play `WWW<ENN`, so that the neck is out of the back door. Click or tap the left half of that door, where it says "window". Then shut it by its right half, and click it on either side of the neck.
   - Right: the first click shuts it, and the last opens it again. README.md says that a door is shut or opened by clicking it, and the door is in plain view, with nothing drawn over those parts.
   - Seen: neither click does anything, and the caption doesn't change. The half that's nearer the neck is also dead for the winning move of gigs 5, 6, 8 and 12. The door's button and its key still work.

2. **A bag on a lap is drawn behind its holder, if it's above them in the list.** This one is slight, and can't happen in the twelve.
   - Input: book from gig 3, move the snare to the top of the riders, and save. Play `NE>NNN`.
   - Right: the snare is drawn whole, in front of Cleo, as it is after the same moves in gig 3. The list says that it's on her lap.
   - Seen: it's behind her head and shoulder, and about half of it is hidden.

### For the owner to decide

- In a dark high-contrast theme (`forced-colors: active`, which I emulated), the seat letters in the list of riders are nearly black on black. The line through a struck choice is gone too. The tags in the picture can still be read, but they don't show what's closed.
- With storage full, finishing a gig brings up "Your changes couldn't be saved on this device.", which stays into the next gig. At 360 by 640 it covers seven of gig 2's eleven buttons until it's dismissed, and at 1366 by 768 it covers part of the caption. It doesn't say that it's the score that a reload will lose.
- The result card takes the focus a second and a half before it shows. So pressing Enter twice on the last door's button opens the next gig, and the stars are never seen. The score is kept.
