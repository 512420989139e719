# Double Bass, Small Taxi

A jazz quartet is late, and the bass is still on the sidewalk. Slide and pivot it into a full cab, and shut every door in as few moves as you can. Everyone it nudges scoots over, and usually displaces somebody else. There are twelve gigs, each with a par, and your best scores are kept in the browser.

It's a web page of HTML and SVG, written in Stet. Stet's pages are experimental, and this one has been tried only in Chromium.

    stet run --watch    # serves it at http://127.0.0.1:8080, and needs Node 22.15 or later
    stet test           # runs the tests, some of them in Chromium
    stet prove          # proves the claims
    stet release        # writes the site to site/dist

## How to play

| To | Pointer | Keys |
|-|-|-|
| Slide | Drag the bass | Arrows, or W A S D |
| Pivot | Swing its neck | Q and E |
| Shut or open a door | Click it | 1 and 2 |
| Preview a move | Drag a little way, or point at its button | Shift, with a slide or a pivot |
| Undo, restart or get a hint | Their buttons | Z, Shift+R and H |

Point at a rider to see their choices numbered on the seats. A hint gives the next move of a shortest finish, or says how far to undo if there's no longer one.

## The rules

These come from SPEC.md.

- A nudged rider takes the first available place in their displayed order of preference.
- If anyone in the chain has nowhere to go, the whole move is canceled.
- A lap holds at most one bag, and the driver never moves.
- The cab leaves when every door is shut with the bass inside. Its neck may be out of one window.

The spec leaves the rest open, and this is what was decided.

- A seat that someone's in counts as available, which is how a chain starts. A place doesn't if it's the rider's own or the driver's, if it's folded, if the bass ends up on it, or if someone took it earlier in the same move. Nor does a full lap.
- Nobody goes back to try a second choice because their first left someone else stuck.
- When the bass touches several riders, they go in the order of the list, and each chain ends before the next begins.
- The bass is three squares long, and pivots about its middle. A pivot also nudges whoever is in the two corners that it sweeps.
- A bag stays on a lap, and travels with it. A striped seatback folds when the bass crosses it, and stays down.
- Each gig has one window rolled down, which takes only the neck, end on. An open hinged door is in the bass's way.
- A slide, a pivot and a swing of a door each count as one move. A canceled move doesn't count, and Undo takes one off. Hints are free.
- Par earns three stars, and up to half as many moves again earns two.

## What's proved

These hold for any cab, any riders and any moves, in calls that return. A level's starting position is checked when it's opened.

- Only a rider who is nudged moves, once in a move, and to the first available place on their list. A move is made only if everyone who was nudged has found a place, and a chain is called off only if someone in it has none. Working out which squares the bass touches and which seats it folds is only tested, and so is the order in which several riders go.
- A canceled move changes nothing, and isn't counted. One that's made counts once, and Undo brings back the position before it.
- No seat holds two riders, no lap holds two bags, and a bag is never knocked off a lap.
- Nobody is ever under the bass or on a folded seat. Neither a rider nor the bass is ever in the driver's seat, and the driver's place is part of the level, which no move changes.
- The bass never comes to rest in or across an obstacle, apart from its neck in the open window. Finding the obstacles, and stopping for those that it would pass on the way, are only tested.
- A gig is won exactly when every door is shut, the body is in the cabin, and the neck is either in the cabin or through the open window.
- Recording a score never replaces a better one, or changes another gig's.

## What's only tested

- What a slide or a pivot sweeps is compared with a stick that's moved in small steps.
- Every gig can be finished in its par and in no fewer moves, by the same search that gives the hints.
- All that the page shows and hears. Page tests read back the list, the meter, the captions, the arrows and where things are drawn. They cover the buttons, the keys, drags that are interrupted, damaged storage, a phone's screen and random steps.

The choice of notes has a test, but nobody has listened to the sound. The animations have been seen only as stills.

## The code

| In site/src | What it has |
|-|-|
| rules/ | The rules, their claims and the solver, with no vars or views. Start at shuffle.stet and moves.stet |
| gigs.stet, fleet.stet | The levels and their cabs. After changing one, `stet test` gives its true par |
| session.stet, progress.stet | The game on the screen, and the saved scores |
| scene/ | The SVG drawing, and dragging |
| panels/ | The buttons, the list of riders, the caption and the dialogs |
| words.stet, tune.stet | What's said and what's played for each move |

The page uses Stet's look, icons, dialog and shortcuts. It leaves out these parts.

- extra/undo, because the history is inside `Game`, where the claims cover it, and a hint searches back through it.
- extra/data_table, because the riders are a short list whose order is a rule, and mustn't be sorted.
- extra/gestures, because it pans and zooms, and the bass moves by squares and quarter turns.
- Toasts and tooltips, because they'd cover the board. The caption under it does their job.
