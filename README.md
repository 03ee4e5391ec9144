# Rings Around the Drum Tower

A puzzle for the browser. At a summer festival, dancers join hands in rings, and a ring's size depends on how many they are. Move rings and dancers until every ring just touches its partners and hits nothing. Then dusk falls, the rings turn against each other like gears, and the whole square turns with them.

There are twelve named dances, and then encores up to number 9999. An address such as `/?dance=517` gives a friend the same square. Progress is kept in the browser.

    stet run --watch    # serves it at http://127.0.0.1:8080
    stet test           # needs Node 22.15 or later, and Chromium
    stet prove
    stet release        # writes the site to site/dist

It's written in Stet, whose pages are experimental. It has been tried only in Chromium.

## How to play

| To | Pointer or finger | Keyboard |
|-|-|-|
| Move a ring | Drag its middle | Tab to it and use the arrows, with Shift for small steps |
| Move a dancer | Drag them to another ring, or tap one ring and then another | Enter on one ring and then another |
| Let go | Tap the ground | Escape |

A dance earns a star for finishing, one for taking no hints, and one for moving no more dancers than par. Par is what the maker's own solution takes, so it can sometimes be beaten.

## The rules

From the brief:

- The number of dancers never changes.
- A ring's size follows from its count alone. Its radius is 28 cm, plus 20 cm for each dancer.
- Partners touch when the gap between them is from 0 to 20 cm. That one tolerance is drawn as a pale band around each ring, and on each gauge in the checklist.
- No ring may overlap the tower or another ring.
- No dance asks for an odd cycle of touching rings.

Where the brief is silent, I decided that:

- Rings that aren't partners mustn't touch either, since they could be turning the same way.
- Some rings stand at maypoles, and can be resized but not moved. That's what makes the counts matter.
- A ring has 4 to 12 dancers, and has to stay inside the square and clear of its trees, wells and stalls.
- A dragged ring is pulled up to 30 cm toward a spot where it fits better. That doesn't loosen the judging.
- Any arrangement that keeps the rules wins, once the last move is let go.
- If two tabs play the same dance, the one that moved last is saved. The best stars are always kept.

## What's proved

- **Dancers are conserved.** Every game, even one taken up from a save, has as many as its puzzle began with, and its maypoles haven't moved. A transfer moves exactly one dancer, is refused only at the limits of 4 and 12 or within one ring, and changes no other ring's count.
- **Size follows from count.** Two rings are the same size exactly when their counts are equal, and more dancers make a larger ring. The figures 28 and 20 are only tested.
- **The judge is exact.** It calls a square solved exactly when partners are within the tolerance, other rings are beyond it, nothing overlaps and every ring is inside the walls. The gap that's worked out for the checklist always agrees with the verdict on that pair.
- **No puzzle has an odd cycle of partners,** and in a solved square any two rings that touch have been given opposite directions.
- **Every puzzle has a solution** with the same dancers and maypoles, and doesn't start out solved.
- **Saving an attempt never lowers a dance's stars,** and an unsolved square earns none.

The two about puzzles hold because each of the maker's proposals is checked, on every call, and is thrown away if it fails. The maker's search isn't proved.

## What's only tested

- That the maker finds a puzzle for each of the 9999 numbers. For the named dances and a sample of encores, that dragging alone can't solve it and that par can be reached.
- That each named dance can be won on the page.
- The magnet, the hints, the number of stars, Undo, saving and links.
- Everything that's drawn, including that partners are seen to turn opposite ways at the same speed, and every gesture, including interrupted ones. In a loop of rings, dancers may pass a little out of step.
- When each note is due. Nobody has listened to the sound, or tried the page with a screen reader or on a real phone.

## The code

It's all in site/src, where a view's styles and a module's tests are beside it.

| | |
|-|-|
| The rules | geometry, ring, judge, puzzle, game |
| Making puzzles | sketch, maker, program |
| Other plain functions | magnet, picking, report, advice, coaching, choreography, progress, troupe |
| State | session, hand, commands, festival, band |
| Views | app, board, scenery, dancers, links, finale, panel, checklist, stars, chooser, help |

The page uses Stet's look, icons, dialogs, shortcuts and extra/undo. It leaves these parts:

- extra/data_table, since the checklist is a short list in a fixed order, with nothing to sort, filter or select.
- extra/zoomable and extra/gestures, which pan and zoom a whole picture. Here a drag moves one piece, and the square is always in view.
- Toasts and tooltips. A refusal is shown in the advice box, where it can't cover the square and a finger doesn't need to hover.
