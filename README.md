# Double Bass, Small Taxi

A jazz quartet is late, and the bass is still on the sidewalk. Slide and pivot it into a full cab, and shut every door in as few moves as you can. Everyone it nudges scoots over, and usually displaces somebody else. There are twelve gigs, each with a par, and your best scores and unfinished gigs are kept in the browser. You can also book gigs of your own, and send them to friends by a link.

It's a web page of HTML and SVG, written in Stet. Stet's pages are experimental, and this one has been tried only in Chromium.

    stet run --watch    # serves it at http://127.0.0.1:8080, and needs Node 22.15 or later
    stet test           # runs the tests, some of them in Chromium
    stet test --scripts # also checks high contrast, in the built site
    stet prove          # proves the claims
    stet release        # writes the site to site/dist

## How to play

| To | Pointer | Keys |
|-|-|-|
| Slide | Drag the bass | Arrows, or W A S D |
| Pivot | Swing its neck | Q and E |
| Shut or open a door | Click it | 1 and 2 |
| Preview a move | Drag a little way, or point at its button | Shift, with a slide or a pivot |
| Undo, restart or get a hint | Their buttons | Z, Shift+R and H |

A door takes a click or a tap on any part of it that shows. Where that's in one of the bass's squares, a drag from there still moves the bass.

Each rider's tag has their choices in order, with a letter for a seat and a name for a lap. Point at a rider to see them numbered on the seats. The list strikes out the choices that are closed whatever you do next: the driver's seat, a folded seat and a full lap. While you preview a move, it also strikes out the seats that the bass would fold or end up on, even if a stuck rider would cancel that move. A hint gives the next move of a shortest finish, or says how far to undo if there's no longer one.

## The rules

These come from SPEC.md.

- A nudged rider takes the first available place in their displayed order of preference.
- If anyone in the chain has nowhere to go, the whole move is canceled.
- A lap holds at most one bag, and the driver never moves.
- The cab leaves when every door is shut with the bass inside. Its neck may be out of one window.

The spec leaves the rest open, and this is what was decided.

- A seat that someone's in counts as available, which is how a chain starts. A place doesn't if it's the rider's own or the driver's, if it's folded, if the bass ends up on it, or if someone took it earlier in the same move. Nor does a full lap.
- Nobody goes back to try a second choice because their first left someone else stuck.
- When the bass touches several riders, they go in the order of the list, and each chain ends before the next begins.
- The bass is three squares long, and pivots about its middle. A pivot also nudges whoever is in the two corners that it sweeps. A rider may take a seat that the same pivot sweeps through.
- A bag stays on a lap, and travels with it. A striped seatback folds when the bass crosses it, and stays down. Any other seatback stops the bass, even the neck on its way to the window.
- Each gig has one window rolled down, which takes only the neck, end on. An open hinged door is in the bass's way, and an open sliding door isn't.
- A slide, a pivot and a swing of a door each count as one move. A canceled move doesn't count, and Undo takes one off. Hints are free.
- Par earns three stars, and up to half as many moves again earns two.

A gig that's under way is kept.

- Each gig keeps its own moves, in the browser. Coming back by the set list, Next gig or a reload shows the same position and meter, and Undo still goes back move by move to the start. The set list says how far in such a gig is, as in "3 moves in".
- A reload opens the gig that was on the screen. If that one had just been finished, it opens the first unfinished gig. A finished gig starts afresh when it's next opened.
- Undo after Restart brings back the whole run that Restart cleared, and the caption says that it can. The offer lasts until a move is made, the gig is left or the page is reloaded. A canceled move or a second Restart doesn't end it. Restarting a finished gig makes no such offer.
- If a gig's saved moves can't be read, or one of them can't be made, that gig starts afresh. So it does if they'd finish it, and they earn no score.
- With two tabs open, playing one gig never loses another's moves. For the same gig, the last change is the one that's kept. Opening a gig, leaving it and a canceled move aren't changes. Neither tab's board changes under its player, so a tab's set list counts the moves on its own board for the gig that it's playing. A reload goes by whichever tab last opened or changed a gig.
- If the browser won't save the moves, the page says so, and keeps them until it's reloaded.
- Whatever is in storage, a gig that comes back is a game that legal moves reach from its start. Leaving, reloading, restarting and undoing never lose a best score, or earn one that wasn't played.

### Your own gigs

"Book a gig", in the set list, opens an editor on a copy of the current gig's start. A booked gig keeps to these rules, whether it comes from the editor, a link or storage.

- Its title is one line of 1 to 40 characters, and isn't only spaces. Characters are Unicode code points, so some emoji count as several. Gigs may share a title.
- It has one of the seven cabs. The window is in a hinged door, along the far side behind the driver or, in gig 11's cab, where that gig has it.
- The bass and the street furniture are wholly on the sidewalk, and clear of each other. The bass doesn't lie across an open door, though it may lie where one would swing. The furniture may not. Its kind comes from the gig that was copied.
- Each person or bag rides at most once, and the cab may be empty. People start on seats, and bags on seats or bare floor, one to a place and never the driver's.
- A person has one to four choices, of which the wheel may be one, and a bag has one or two laps of people aboard. None is repeated.
- It can be finished, and its par is the fewest moves. A par is never saved or sent, so each visit works it out afresh.

In the editor:

- What breaks a rule either isn't offered or is named in words. Save needs a draft with no flaw and a par, and opens the gig. Cancel changes nothing.
- A draft belongs to its tab, and outlasts a reload. A link that's opened in that tab adds its gig and opens it behind the draft.
- In another cab, riders and choices keep their letters, and the bass and the furniture their distance from the curb. A choice that the cab lacks is dropped. A rider whose place it lacks takes a free one, or else gets out, and the page says who did. Removing a person drops their lap from each bag's choices.

Moving a rider, in the editor:

- A rider is dragged in the picture, by a mouse or a finger, or is given a start in their row. If someone is there already, the two trade places. Nobody is lost or doubled, and nobody's choices or place in the list change.
- A dragged rider follows the pointer, and the square where they'd land is marked. The draft changes only at the drop, which is a change like any other. The picture, the rows and the par then describe the same draft.
- A drop on their own square or outside the cabin changes nothing. Nor does a drag that's ended by Escape or interrupted, as it is by another change to the puzzle.
- The rule on starts outranks a move, so nobody goes to the driver's seat, and no person to the floor, even in trade for a bag that's there. Such a square isn't marked, a drop on it says why nobody moved, and a row doesn't offer it.
- Arrow keys that walk through a row's starts trade only with whoever is where they stop, so those on the way go back. So does typing a start's name. Leaving the row, opening its list or another change to the puzzle settles the trade, and a settled trade is never taken back.
- The browser doesn't tell the page whether a key opened the list. So Enter, F4, Alt with Up or Down, and a space are taken to open it, except for a space within a second of a typed character, which is part of a name. That's what Chromium does on Linux. Where a browser's keys differ, a trade may be settled too early or too late.
- After a trade, the line under the picture says so, with the one who was moved first, beside any flaws and warnings. That lasts until the next change or a reload.

In the set list:

- "Your gigs" come below the twelve, oldest first. They're played and kept as the twelve are, but their stars don't count toward the 36, and finishing one offers the set list.
- Booked gigs that differ only in title are the same gig. Saving or opening a double says so, opens the one that's there and changes nothing, even in a gig that was being edited. A copy of one of the twelve isn't a double, and has its own best and moves.
- Edit replaces a gig, in its place in the list. A new title keeps its best and moves, and any other change starts it with neither. Delete asks first, and removes both. If that gig was on the screen, the first unfinished one of the twelve opens.
- A tab that's playing a gig which another tab has replaced or deleted plays on, but says that the gig isn't saved, and keeps no moves or score for it.
- Two tabs never lose each other's gigs, and a damaged one costs no other. One that can't be read isn't listed, and one that can't be finished says so and doesn't open.

By a link:

- "Copy link" gives at most 500 characters after the site's own address. They hold the whole gig, and no moves or scores. Opening it adds the gig and opens it, and the link then leaves the address bar, so that a reload doesn't open it again.
- A link that's cut short, altered, breaks a rule or can't be finished says so, and adds nothing. That stays until it's dismissed or another link is opened.
- Opening a link clears all that was said of an earlier one in that tab.
- If storage is full, a new gig plays until a reload, and the page says that it isn't saved. A saved gig that it was to replace is kept, with its best and its moves, however many edits can't be saved. If the puzzle changed, the saved gig is listed too, under its saved title. If only the title did, they're one gig, and Delete removes the saved one.

### The layout

The whole cab and the whole caption always show. On a phone, so do all of the buttons, with the tip and the list below them. The board shrinks to make room for that, but a window that's at most 640 pixels wide and under 540 high may have to be scrolled. At 1366 by 620, the list shows every rider of any gig.

In a high-contrast theme, dark or light, the riders' choices are dark on cream and never faded, with a line through one that's struck and a ring round a rider's own seat. A hinted button has a border, and a star that isn't earned is hollow.

## Known limits

- A change of cab can drop riders and choices, and the editor has no undo. Only Cancel brings them back, at the cost of the whole draft.
- The best scores are saved together, so one damaged score loses them all.
- Saving an edit of a gig that another tab has replaced adds a separate gig.
- Escape in a row's open list of starts still makes the trade.
- A second Enter on the last door's button skips the result. The score is kept.
- The notice of an unsaved score covers a phone's buttons until it's dismissed.
- A bag that's listed above its holder is drawn partly behind them. That can't happen in the twelve.
- A title of only a zero-width space is accepted.

## What's proved

These hold for any cab, any riders and any moves, as long as the code doesn't panic and no coordinate overflows. Every move, preview and hint goes through the same proved function, `attempt`. What the page shows, and nearly all that it keeps in the browser, are only tested, as the next section says.

Moving the bass:

- A move that's made takes the bass one square the way it was sent, or a quarter turn on the spot, and leaves the doors alone.
- The bass is stopped exactly when there's an obstacle on a square or a line that it would pass over, and never comes to rest in or across one. The obstacles are the edge of the play area, the bodywork, the driver, the street furniture, a shut door, an open hinged door and a seatback that doesn't fold. The neck gets through the open window, but only end on, and the body never does.
- A seat folds exactly when the bass crosses its striped back. It stays down, and a bag stays on its lap, until that move is undone.

The riders:

- A rider is nudged exactly when the bass ends on their square, pivots through it or folds their seat, or someone takes their place.
- Only a rider who is nudged moves, once in a move, and to the first available place on their list.
- Whoever was just bumped goes next, and otherwise whoever is highest on the list. Every chain ends.
- With no obstacle in the way, a move is made if everyone who's nudged finds a place, and is canceled if one of them has none when their turn comes.
- No move sends a rider to a choice that's struck out for it. In a preview, the choices that are left open are available, unless someone takes one earlier in that move.
- No seat holds two riders, and no lap holds two bags. Nobody is ever under the bass or on a folded seat.
- Neither a rider nor the bass is ever in the driver's seat, and the driver's place is part of the level, which neither a move nor Undo changes.

The doors and the game:

- A swing opens or shuts the named door, and changes nothing else. No door shuts across the bass, and no hinged door swings through it, apart from a neck in that door's own window. A swing is refused only if the door would hit the bass or end up across it.
- A canceled move changes nothing, and isn't counted. One that's made counts once, and Undo brings back the position before it.
- A gig is won exactly when every door is shut, the body is in the cabin, and the neck is either in the cabin or through the open window.
- A hint's route finishes the gig, and no route is shorter. If a hint says that there's no way to finish, there's none of any length, and it names the fewest moves to undo after which there is one.
- Par earns three stars, and up to half as many moves again earns two. Recording a score never replaces a better one, or changes another gig's.

Keeping a gig:

- Every game, however it came to be on the screen, is one that its moves reach from its level's start, with none of them canceled.
- An unfinished game that's written down and read back is exactly the same game, with the same moves to undo. That's for a cab of up to nine doors, since a door is saved as a digit.
- Whatever text is found in place of a gig's moves, either the gig starts afresh or it has exactly those moves. Each is one that a player could make, and none finishes the gig.
- A score is recorded only in playing a move, and only for a game that's won. So leaving, reloading, restarting and undoing record none.

Booked gigs:

- A draft has no flaw exactly when it keeps to the rules above for its title, window, sidewalk and riders. It then starts legally, with the bass in nothing solid, and nobody under it, at the wheel or on someone else.
- A puzzle that's given a par keeps to those rules, and can be finished in that many moves and in no fewer. One that's said to have no finish has none of any length. A gig that's made from such a puzzle has its level, its par and its id.
- Reading a gig's code, which is what a link and storage hold, gives exactly that gig, with its title, and the riders and their choices in the same order.
- Different puzzles never have the same id, which is the name that a booked gig's best and moves are saved under.
- The page removes a score only when a booked gig is saved, opened by a link or deleted. Removing one changes no other.
- The page calls for a saved gig's removal only just after a yes to a question, or after the browser has saved another gig.
- Removing a rider leaves neither them nor their lap in the draft.
- One move of a rider in the editor never loses or doubles anyone, and changes nobody's choices or place in the list. They go where they were sent, whoever was there takes their old start, and the rest stay put.
- Such a move never gives a good draft a flaw, and is refused only if one of the two would end up where they may not start.

## Where the proofs stop

- The proofs cover site/src/rules and site/src/booking. Beyond those, they say only when a score may be recorded or removed, when a gig may be removed, and that a booked gig has its puzzle's level, par and id. No claim says what the page draws, which move a key, a click or a drag asks for, or that the hint on the screen is for the current game.
- It's only tested that the gig which is removed is the one that was deleted or replaced, that nothing else takes it out of storage, and that its moves and its best stay with it. So is what's saved, and under which id, and so are doubles, Edit, Delete, full storage, two tabs, which gig a reload opens and the offer to undo a Restart.
- It's only tested that a finish gets its score, with the right count of moves. The rules on scores also assume that the saved ones can be read. If they're damaged, every gig loses its best.
- The claims share a few small definitions with the code, so a slip in one would change both: which line lies between two squares, which end of the bass is its neck, where a door's opening and its leaf are, which squares are in the cabin and the car, a level's first position, which letter a move is saved as, and `position_after`, by which the search calls `attempt`. These are only tested.
- The meter and the result read the game through `Game.moves` and `Game.is_won`, which are only tested. So is what the list strikes out when there's no preview, apart from its never striking a choice that a move could give, and which previews count as a plan.
- That people want only seats, and bags only the laps of people in the cab, is tested for each of the twelve.
- A level's starting position is checked at run time, each time that it's opened.
- That a search for a hint or a par ever ends is only tested, and so is which obstacle a canceled move is blamed on.
- The twelve's pars are written by hand, so they're tested and not proved.
- It's only tested that the page works out a booked gig's par before opening it, and that the editor shows the par of the draft that's on the screen. So is what's left of a draft after a change of cab, or after a rider is removed.
- Which moves a drop or a rider's row asks for is only tested. Choosing a start by keyboard can take several moves, so it isn't proved that only two riders end up moved. Also only tested are the marked square, what's said of a trade or a refusal, drags that change nothing, and that the picture, the rows and the par agree afterward.
- It's only tested that every gig has a code, that its link is within 500 characters (the longest has 444), and that one that's cut short or altered is refused. A checksum catches an accident, and not a forgery, but a forged gig is held to the same rules.
- The rules for a booked gig share the cabs' plans and the size of the play area with the code.

## What's only tested

- A plain model of the rules, in rules/model.tests, calls none of the game's code. The game agrees with it on every move from every position that can be reached in the twelve gigs, and in scrambled cabs. It works out the lines, the neck and the doors for itself, so it checks the shared definitions above.
- Each par is the length of the proved search's route, and is found again by searching the model backward from its finishes. That search also checks the hints along random walks through every gig.
- What a slide or a pivot sweeps is compared with a stick that's moved in small steps.
- The displayed order of preference is read back in Chromium, by where things land on the screen. That covers each rider's tag and chips at the start of every gig, the letters on every cab's seats, and examples of the numbered choices and the struck ones. A tag's lap is read by its name, and a face by its class and not by its pixels. The style sheet is checked for a color of each rider's own.
- Two tabs that play, undo, restart, change gigs and reload are compared, step by step, with a plain model of the rules for keeping a gig, in progress.tests.
- Two tabs that open links, edit, delete, play and reload are compared in the same way, in book.tests. The pars of random booked gigs are compared with the plain model's. The editor is tried by mouse, keys and touch, and the fullest gig, with the longest title, at 1366 by 620 and on three phone screens.
- Two tabs that open links, edit and delete while storage fills and empties are compared with a plain model too. What's said of a link is checked after every pair of five kinds of link.
- Random keys and typed names in a row, among the ways of settling a trade, are compared with one plain swap.
- The doors are clicked or tapped at every step of each gig's shortest route, mostly where the bass or another door is close.
- With colors forced, dark and light, test/contrast.mjs measures the pixels of every choice at each gig's start, and of the lines and rings, the hinted button and the set list. That's Chromium's imitation of a high-contrast theme, and a real one hasn't been tried.
- Random drops in the van are compared with a plain swap of two squares, by reading back the picture, the rows and the par. Riders are dragged by a mouse, a finger and two fingers at once.
- The longest caption of each kind, which for moves is found by trying every one in each of the twelve, shows whole at sixty sizes of window. Every gig's cab shows whole at six, and its buttons are in view on six phone screens, with touch and without. A wider font, or a booked gig's longer chain, may make the caption's box grow.
- All else that the page shows and hears. Page tests read back the list, the meter, the captions, the arrows and where things are drawn. They cover the buttons, the keys, swings of more than a full turn, drags that are interrupted, hints that are overtaken, damaged and full storage, windows from 320 to 1920 pixels wide and random steps. They check that no sliding door opens over the window or a doorway.

A par is worked out in a worker, so the page goes on meanwhile. By hand, the hardest draft that a search turned up, with 121,000 positions, took under three seconds, and so did the pars of 300 booked gigs. If the worker can't be loaded, the page does the search itself, and waits for it. If the browser won't copy a link, the page shows it to be copied by hand. Those two were tried by hand, and have no test.

The choice of notes has a test, but nobody has listened to the sound. The animations have been seen only as stills.

## The code

| In site/src | What it has |
|-|-|
| rules/ | The rules, their claims and the solver, with no vars or views. Start at shuffle.stet and moves.stet |
| rules/proofs/ | What the solver knows as it searches, and the lemmas behind its claims |
| gigs.stet, fleet.stet | The levels and their cabs. After changing one, `stet test` gives its true par |
| session.stet, progress.stet | The game on the screen, and the saved scores and moves. rules/shorthand.stet writes and reads the moves |
| booking/ | A booked gig, its rules, its par and its code, with no vars or views. Start at puzzle.stet and flaws.stet |
| book.stet, pars.stet, desk.stet | The saved booked gigs, their pars, and opening, sharing, replacing and deleting one |
| draft.stet, editor/ | The draft, and the screen that edits it |
| scene/ | The SVG drawing, and dragging |
| panels/ | The buttons, the list of riders, the caption and the dialogs |
| words.stet, tune.stet | What's said and what's played for each move |

The page uses Stet's look, icons, dialog, shortcuts, toasts, the combobox's MultiSelect and extra/sortable, whose dragging also moves the riders in the editor's picture. It leaves out these parts.

- extra/undo, because the history is inside `Game`, where the claims cover it, and a hint searches back through it.
- extra/data_table, because the riders are a short list whose order is a rule, and mustn't be sorted, and Your gigs are tickets like the twelve.
- extra/gestures, because it pans and zooms, and the bass moves by squares and quarter turns.
- `storage.slot` for the moves and the booked gigs, because each gig needs its own key and a slot's is fixed, and `storage.records`, because it loads after the board is first drawn. The scores are in a slot.
- Tooltips, and toasts for moves, because they'd cover the board. The caption under it does their job. Toasts tell only of links and doubles.
- extra/sortable's dragging for the editor's bass and furniture, because they change the draft square by square, and have no lift, drop or cancel.
