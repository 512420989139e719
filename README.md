# Double Bass, Small Taxi

This is a puzzle game that's played in a browser. A jazz quartet is late, and the bass is still on the sidewalk. You slide and pivot it into a full cab, and shut every door in as few moves as you can. Everyone it nudges scoots over, and usually displaces somebody else.

Each puzzle is called a gig, and its par is the fewest moves that finish it. The game comes with twelve gigs, and you can book your own and send them to friends by a link.

## Start it

You need Stet, and Node 22.15 or later. Run this in the project's folder, and open http://127.0.0.1:8080.

    stet run --watch

The page is HTML and SVG, written in Stet. Stet's pages are experimental, and this one has been tried only in Chromium.

## Finish gig 1

A first visit opens on gig 1, "Sound Check". The bass lies on the sidewalk with its neck to the left, and Cleo, Otis and Hazel are in the cab. Press these six keys.

1. Press **Right**. The bass slides until its middle is below the open door.
2. Press **E**. The bass pivots clockwise, so that its neck points at the doorway.
3. Press **Up**. The neck goes in and nudges Cleo, who scoots to seat D because it's the first choice on her tag.
4. Press **Up** again. The neck nudges Otis, who scoots to seat B.
5. Press **Up** once more. The body is now inside, and the neck is out of the window.
6. Press **1**. The door shuts, and the cab pulls away.

The page says "6 moves, with a par of 6." and gives you three stars. Press **Enter** to go on to gig 2.

| To | Pointer | Keys |
|-|-|-|
| Slide | Drag the bass | Arrows, or W A S D |
| Pivot | Swing its neck | Q and E |
| Shut or open a door | Click it | 1 and 2 |
| Preview a move | Drag a little way, or point at its button | Shift, with a slide or a pivot |
| Undo, restart or get a hint | Their buttons | Z, Shift+R and H |

## What's proved and what's only tested

The proofs hold for any cab, any riders and any moves, as long as the code doesn't panic and no coordinate overflows. Every move, preview and hint goes through the same proved function, `attempt`. What the page shows, and nearly all that it keeps in the browser, are only tested.

### Proved

**The bass.** A move that's made takes the bass one square the way it was sent, or a quarter turn on the spot, and leaves the doors alone. It's stopped exactly when there's an obstacle on a square or a line that it would pass over, and never comes to rest in or across one. The neck gets through the open window, but only end on, and the body never does. A seat folds exactly when the bass crosses its striped back. It stays down, and a bag stays on its lap, until that move is undone.

**The riders.** A rider is nudged exactly when the bass ends on their square, pivots through it or folds their seat, or someone takes their place. Only those who are nudged move, once each, in the order that the rules give, and to the first available place on their list. Every chain ends. With no obstacle in the way, a move is canceled exactly when one of them has no place when their turn comes. No seat holds two riders, and no lap two bags. Nobody is under the bass or on a folded seat. The driver stays put, and neither a rider nor the bass is ever in that seat. No move sends a rider to a choice that's struck out for it, and a choice that a preview leaves open is available unless someone takes it earlier in that move.

**The doors and the game.** A swing opens or shuts the named door, and changes nothing else. No door shuts across the bass or swings through it, apart from a neck in that door's own window, and a swing is refused only if it would. A canceled move changes nothing and isn't counted. One that's made counts once, and Undo brings back the position before it. A gig is won exactly when every door is shut, the body is in the cabin, and the neck is in the cabin or through the open window.

**Hints and pars.** A hint's route finishes the gig, and no route is shorter. If a hint says that there's no way to finish, there's none of any length, and it names the fewest moves to undo after which there is one. A booked puzzle that's given a par keeps to the rules, and can be finished in that many moves and no fewer. One that's said to have no finish has none. The gig that's made from a puzzle has its level, its par and its id.

**Moves and scores.** Every game is one that its moves reach from its start, with none of them canceled. An unfinished game, in a cab of up to nine doors, is read back exactly as it was written down. Whatever text is found in its place, either the gig starts afresh or it has exactly those moves, all legal and none finishing it. A score is recorded only in playing a move, and only for a game that's won. It never replaces a better one, and its stars follow the rule below. A score is removed only when a booked gig is saved, opened by a link or deleted. Recording or removing one changes no other.

**Booked gigs.** A draft has no flaw exactly when it keeps to the rules for its title, window, sidewalk and riders, and it then starts legally. A gig's code, which is what a link and storage hold, reads back as exactly that gig. Different puzzles never share the id that a best and moves are saved under. The page calls for a saved gig's removal only just after a yes to a question, or after the browser has saved another gig.

**The editor.** Removing a rider leaves neither them nor their lap in the draft. One move of a rider puts them where they were sent, gives their old start to whoever was there, and changes nothing else. It never gives a good draft a flaw, and is refused only if one of the two would end up where they may not start.

### Only tested

**What the claims rest on.** The claims share some definitions with the code, so a slip in one would change both. They are the lines between squares, which end of the bass is its neck, the doors' openings and leaves, the cabs' plans and squares, the play area, a level's first position, the letter that a move is saved as, and `position_after`, by which the search calls `attempt`. A plain model of the rules, in rules/model.tests, calls none of the game's code. The game agrees with it on every move from every reachable position of the twelve, and in scrambled cabs. A move's sweep is also compared with a stick that's moved in small steps. A level's start is checked each time that it's opened.

**The twelve, and the search.** The twelve's pars are written by hand. Those pars, the pars of random booked gigs and the hints along random walks are compared with a search of the model. It's only tested that a search ends, which obstacle a canceled move is blamed on, and that the twelve's people want only seats and their bags only laps.

**What's kept.** No claim says what's saved or under which id, that a finish gets its score and its count, or that the gig which is removed is the right one and nothing else removes any. Plain models check those step by step, with two tabs that play, reload, open links, edit and delete, while storage fills and empties. They also cover doubles, which gig a reload opens and the offer to undo a Restart. The proofs about scores assume that the saved ones can be read.

**Links.** It's only tested that every gig has a code, that its link is within 500 characters, that one which is cut short or altered is refused, and what's said of it. So is working out a gig's par before it opens. The checksum catches an accident and not a forgery, but a forged gig is held to the same rules.

**The editor.** No claim says which moves a drop or a row asks for, so random drops and random keys are each compared with one plain swap. Also only tested are what's left after a change of cab or a removal, drags that change nothing, what's said and marked, and that the picture, the rows and the par agree.

**The page.** No claim says what's drawn, which move a key, a click or a drag asks for, or that the hint on the screen is for the current game. Nor does one cover `Game.moves` and `Game.is_won`, which the meter and the result read, or just which choices are struck out. Page tests read those back, by mouse, keys and touch, and play the example above. In Chromium they also check each rider's order of choices by where it lands on the screen, clicks on the doors of every gig, and the layout in windows from 320 to 1920 pixels wide. test/contrast.mjs measures the pixels in Chromium's imitation of high contrast.

### Tried only by hand, or not at all

The hardest draft that was found, with 121,000 positions, got its par in under three seconds, and so did 300 booked gigs together. Doing without the worker, and copying a link by hand, were each tried and have no test. Nobody has listened to the sound, though its notes are tested, or seen the animations except as stills, or tried a real high-contrast theme.

## The rules

### Moving the bass

The first three come from SPEC.md, and the rest settle what it leaves open.

- A nudged rider takes the first available place in their displayed order of preference. If anyone in the chain has nowhere to go, the whole move is canceled.
- A lap holds at most one bag, and the driver never moves.
- The cab leaves when every door is shut with the bass inside. Its neck may be out of one window.
- A seat that someone's in counts as available, which is how a chain starts. A place doesn't if it's the rider's own or the driver's, if it's folded, if the bass ends up on it, or if someone took it earlier in the same move. Nor does a full lap.
- When the bass touches several riders, they go in the order of the list, and each chain ends before the next begins. Nobody goes back to try a second choice because their first left someone else stuck.
- The bass is three squares long, and pivots about its middle. A pivot also nudges whoever is in the two corners that it sweeps, though a rider may take a seat there.
- A bag stays on a lap, and travels with it. A striped seatback folds when the bass crosses it, and stays down.
- The bass is stopped by the edge of the play area, the bodywork, the driver, the street furniture, a shut door, an open hinged door and a seatback that doesn't fold. Such a seatback stops even the neck on its way to the window. An open sliding door isn't in the way.
- Each gig has one window rolled down, which takes only the neck, end on.
- A slide, a pivot and a swing of a door each count as one move. A canceled move doesn't count, and Undo takes one off. Par earns three stars, and up to half as many moves again earns two.
- Hints are free. A hint gives the next move of a shortest finish, or says how far to undo if there's no longer one.

### What the page shows

- Each rider's tag has their choices in order, with a letter for a seat and a name for a lap. Pointing at a rider numbers them on the seats.
- The list strikes out the choices that are closed whatever you do next: the driver's seat, a folded seat and a full lap. A preview also strikes out the seats that the bass would fold or end up on, even if a stuck rider would cancel that move.
- A door takes a click or a tap on any part of it that shows. Where that's in one of the bass's squares, a drag from there still moves the bass.
- The whole cab and the whole caption always show. On a phone, so do all of the buttons, with the tip and the list below them. The board shrinks to make room, but a window that's at most 640 pixels wide and under 540 high may have to be scrolled. A wider font, or a booked gig's longer chain, may make the caption's box grow. At 1366 by 620, the list shows every rider of any gig.
- In a high-contrast theme, dark or light, the riders' choices are dark on cream and never faded, with a line through one that's struck and a ring round a rider's own seat. A hinted button has a border, and a star that isn't earned is hollow.

### Booking a gig

"Book a gig", in the set list, opens an editor on a copy of the current gig's start. A booked gig keeps to these rules, whether it comes from the editor, a link or storage.

- Its title is one line of 1 to 40 characters, and isn't only spaces. Characters are Unicode code points, so some emoji count as several. Gigs may share a title.
- It has one of the seven cabs. The window is in a hinged door, along the far side behind the driver or, in gig 11's cab, where that gig has it.
- The bass and the street furniture are wholly on the sidewalk, and clear of each other. The bass doesn't lie across an open door, though it may lie where one would swing. The furniture may not. Its kind comes from the gig that was copied.
- Each person or bag rides at most once, and the cab may be empty. People start on seats, and bags on seats or bare floor, one to a place and never the driver's.
- A person has one to four choices, of which the wheel may be one, and a bag has one or two laps of people aboard. None is repeated.
- It can be finished. Its par is never saved or sent, so each visit works it out afresh. A worker does that while the page goes on, and if none can be loaded, the page does it and waits.

The editor works like this.

- What breaks a rule either isn't offered or is named in words. Save needs a draft with no flaw and a par, and opens the gig. Cancel changes nothing.
- In another cab, riders and choices keep their letters, and the bass and the furniture their distance from the curb. A choice that the cab lacks is dropped. A rider whose place it lacks takes a free one, or else gets out, and the page says who did. Removing a person drops their lap from each bag's choices.
- A rider is dragged in the picture, by a mouse or a finger, or is given a start in their row. If someone is there already, the two trade places. Nobody is lost or doubled, and nobody's choices or place in the list change. The line under the picture tells of the trade, with the one who was moved first, beside any flaws and warnings, until the next change or a reload.
- A dragged rider follows the pointer, and the square where they'd land is marked. The draft changes only at the drop, and the picture, the rows and the par then agree. A drop on their own square or outside the cabin changes nothing. Nor does a drag that's ended by Escape or interrupted, as it is by another change to the puzzle.
- The rule on starts outranks a move, even in a trade. A square that would break it isn't marked, a drop on it says why nobody moved, and a row doesn't offer it.
- Arrow keys or typing in a row's starts trade only with whoever is where they stop, so those on the way go back. Leaving the row, opening its list or another change to the puzzle settles the trade, which is then never taken back.
- The browser doesn't say whether a key opened that list. So Enter, F4, Alt with Up or Down, and a space are taken to open it, except for a space within a second of a typed character. That's what Chromium does on Linux, and elsewhere a trade may be settled too early or too late.

### Your gigs and their links

- "Your gigs" come below the twelve in the set list, oldest first. They're played and kept as the twelve are, but their stars don't count toward the 36, and finishing one offers the set list.
- Booked gigs that differ only in title are the same gig. Saving or opening a double says so, opens the one that's there and changes nothing, even in a gig that was being edited. A copy of one of the twelve isn't a double, and has its own best and moves.
- Edit replaces a gig, in its place in the list. A new title keeps its best and moves, and any other change starts it with neither. Delete asks first, and removes both. If that gig was on the screen, the first unfinished one of the twelve opens.
- "Copy link" gives at most 500 characters after the site's own address, or shows them if the browser won't copy. They hold the whole gig, and no moves or scores. Opening the link adds the gig and opens it, behind any draft in that tab. The link then leaves the address bar, so that a reload doesn't open it again.
- A link that's cut short, altered, breaks a rule or can't be finished adds nothing, and the page says why until that's dismissed. Opening another link clears all that was said of an earlier one in that tab.

### What's kept in the browser

- Each gig keeps its own best score and its moves. Coming back by the set list, Next gig or a reload shows the same position and meter, and Undo still goes back move by move to the start. The set list says how far in such a gig is, as in "3 moves in". Leaving, reloading, restarting and undoing never lose a best score, or earn one that wasn't played.
- A reload opens the gig that was on the screen, or the first unfinished gig if that one had just been finished. A finished gig starts afresh when it's next opened. A draft belongs to its tab, and outlasts a reload.
- Undo after Restart brings back the whole run that Restart cleared, and the caption says that it can. The offer lasts until a move is made, the gig is left or the page is reloaded. A canceled move or a second Restart doesn't end it. Restarting a finished gig makes no such offer.
- **Damage** to one gig or its moves costs no other, and a gig always comes back as a game that legal moves reach. If its moves can't be read, can't be made or would finish it, it starts afresh and earns no score. A booked gig that can't be read isn't listed, and one that can't be finished says so and doesn't open.
- **Two tabs** never lose each other's gigs, or their moves in different gigs, and neither's board changes under its player. In the same gig the last change is kept, and opening it, leaving it and a canceled move aren't changes. A tab's set list counts the moves on its own board, and a reload goes by whichever tab last opened or changed a gig. A tab plays on in a gig that another has replaced or deleted, but says that it isn't saved, and keeps no moves or score for it.
- **If storage is full,** the page says what isn't saved, and holds new moves and new gigs until a reload. A saved gig that a new one was to replace is kept, with its best and its moves, however many edits can't be saved. If the puzzle changed, the saved gig is listed too, under its saved title. If only the title did, they're one gig, and Delete removes the saved one.

## Known limits

- A change of cab can drop riders and choices, and the editor has no undo. Only Cancel brings them back, at the cost of the whole draft.
- The best scores are saved together, so one damaged score loses them all.
- Saving an edit of a gig that another tab has replaced adds a separate gig.
- Escape in a row's open list of starts still makes the trade.
- A second Enter on the last door's button skips the result. The score is kept.
- The notice of an unsaved score covers a phone's buttons until it's dismissed.
- A bag that's listed above its holder is drawn partly behind them. That can't happen in the twelve.
- A title of only a zero-width space is accepted.

## The code

    stet test           # runs the tests, some of them in Chromium
    stet test --scripts # also checks high contrast, in the built site
    stet prove          # proves the claims
    stet release        # writes the site to site/dist

| In site/src | What it has |
|-|-|
| rules/ | The rules, their claims and the solver, with no vars or views. Start at shuffle.stet and moves.stet. The solver's lemmas are in rules/proofs/ |
| gigs.stet, fleet.stet | The twelve and their cabs. After changing one, `stet test` gives its true par |
| session.stet, progress.stet | The game on the screen, and the saved scores and moves |
| booking/ | A booked gig, its rules, its par and its code, with no vars or views. Start at puzzle.stet and flaws.stet |
| book.stet, desk.stet | The booked gigs that are kept, and admitting or deleting one |
| shelf.stet | Saving gigs and moves, and holding what full storage refuses |
| address.stet, link_follower.stet | A link in the address bar, and taking in its gig |
| opening.stet, par_cache.stet | Opening a booked gig once its par is known, and the pars found so far |
| draft.stet, editor/ | The draft with every change to it, and the screen that edits it |
| scene/ | The SVG drawing, the pointer and dragging |
| panels/ | The buttons, the list of riders, the caption, the result and the dialogs |
| words.stet, tune.stet | What's said and what's played |
| helpers/ | What the tests share, by subject |

The page uses Stet's look, icons, dialog, shortcuts, toasts, the combobox's MultiSelect and extra/sortable, whose dragging also moves the riders in the editor's picture. It leaves out these parts.

- extra/undo, because the history is inside `Game`, where the claims cover it, and a hint searches back through it.
- extra/data_table, because the riders are a short list whose order is a rule, and mustn't be sorted, and Your gigs are tickets like the twelve.
- extra/gestures, because it pans and zooms, and the bass moves by squares and quarter turns.
- `storage.slot` for the moves and the booked gigs, because each gig needs its own key and a slot's is fixed, and `storage.records`, because it loads after the board is first drawn. The scores are in a slot.
- Tooltips, and toasts for moves, because they'd cover the board. The caption under it does their job. Toasts tell only of links and doubles.
- extra/sortable's dragging for the editor's bass and furniture, because they change the draft square by square, and have no lift, drop or cancel.
