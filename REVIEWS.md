# Reviews

## 2027-01-09, of c795159

I tried the built page in Chromium, with real key, mouse and touch events, in windows from 320 to 1366 pixels wide.

- I opened 70 random booked gigs by their links, and compared them with a solver written for this review. All 66 pars agreed, and each route finished its gig, some with a reload halfway. The four with no finish were refused.
- I took some 1,400 random steps in the editor, by mouse, finger and keys. The picture and the rows always agreed, and a reload kept the draft and its par. I also tried flicks, Escape with the focus in each kind of field, and a change of cab in the middle of a reordering.
- The hardest draft that I could find, with 85,000 positions, was answered in under two seconds. After thirty quick drops on it, the answer took two.
- I also tried full and damaged storage, two tabs editing one gig, broken links, Back and Forward, odd titles, keys under a dialog, and the editor offline.

### Bugs

1. **With storage full, renaming a saved gig and then changing it deletes it, with its best score and its moves.**
   - Input: book from gig 1, call it "Mine" and save. Finish it with `E>NNN1`, open it again, and play `E>`. Now fill the site's local storage. Edit the gig, call it "Mine, renamed" and save. Edit it again, press "Move the bass down" and save. Reload.
   - Right: Your gigs still has "Mine", with a best of 6 and 2 moves in. README.md says that if storage is full, "a gig that it was to replace is kept". It is kept if the renaming is left out.
   - Seen: Your gigs is empty, and the gig, its best and its moves are gone from storage. The page had said that the new gig wasn't saved, but not that the saved one would be lost too. `set_storage_full(true)` shows the same in a page test.

2. **Typing a start's name in a rider's row also moves a third rider, and doesn't say so.**
   - Input: book from gig 11, put the focus on Cleo's start without opening its list, and type `Seat A` on the keyboard.
   - Right: Cleo is in A, Otis is in F, and Nana is still in G. That's the ticket's case 5, and the ticket says that the row is how a trade is done by keyboard. Typing the same with the list open gives that.
   - Seen: Cleo is in A, Otis in G and Nana in F. The page says only "Cleo and Otis traded places.", so the wrong puzzle is easily saved. From gig 12, the same keys leave the cat in I and Junior in H, where the cat should be in H and Junior still in I.

3. **An arrow key can take back a trade that a later change had settled.** This one is slight, and needs both a keyboard and a touch screen.
   - Input: book from gig 11, and press Up in Cleo's start, so that she's in E and Dot is in F. With a finger, drag Otis from A to B, and then back to A. Press Up again.
   - Right: Cleo is in D, the cat is in E, and Dot is still in F. README.md says that "another change to the puzzle settles the trade".
   - Seen: Dot is back in E, and the cat is in F.

### For the owner to decide

These could hurt a player, but no rule forbids them.

- One click on another cab can lose work, and there's no undo. From gig 12, choose Bubble car and then Van: five riders are gone, and so are the choices that the small cab lacked. The page names the riders but not the choices, and only Cancel gets them back, at the cost of the whole draft.
- All of the best scores are saved together, so damage to one costs the rest. With `{"best":{"Sound Check":6,"Scoot Over":7,"Giant Steps":"x"}}` under `scores`, the set list says "0 of 36 stars" with no warning, and the next finish starts a new record. The old text is put aside under `scores.unread`, but the page never offers it.
- If two tabs edit one gig, and the first saves a change to its puzzle, a new title from the second adds the old puzzle as a separate gig. It has no best score, and that editor gave no warning.
- Opening a row's list of starts, moving through it by the arrow keys and pressing Escape makes the trade. Chromium does that with any select, but here it moves a second rider, and Escape calls off a drag.
- A title that's only a zero-width space (U+200B) is accepted, and gives a gig with no visible name.
