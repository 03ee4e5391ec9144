# Rings Around the Drum Tower

A puzzle for the browser. At a summer festival, dancers join hands in rings, and a ring's size depends on how many they are. Move rings and dancers until every ring just touches its partners and hits nothing. Then dusk falls, the rings turn against each other like gears, and the whole square turns with them.

There are twelve named dances, and then encores up to number 9999. An address such as `/?dance=517` gives a friend the same square. Progress is kept in the browser.

    stet run --watch    # serves it at http://127.0.0.1:8080
    stet test           # needs Node 22.15 or later, and Chromium
    stet test --scripts # also runs the scripts in test/, which need Python 3.10 or later
    stet prove
    stet release        # writes the site to site/dist

It's written in Stet, whose pages are experimental. It has been tried only in Chromium.

## How to play

| To | Pointer or finger | Keyboard |
|-|-|-|
| Move a ring | Drag its middle | Tab to it and use the arrows, with Shift for small steps |
| Move a dancer | Drag them to another ring, or tap one ring and then another | Enter on one ring and then another |
| Let go | Tap the ground | Escape |

A dance earns a star for finishing, one for taking no hints, and one for moving no more dancers than par. Par is what the maker's own solution takes, so it can sometimes be beaten.

## The rules

From the brief:

- The number of dancers never changes.
- A ring's size follows from its count alone. Its radius is 28 cm, plus 20 cm for each dancer.
- Partners touch when the gap between them is from 0 to 20 cm. That one tolerance is drawn as a pale band around each ring, and on each gauge in the checklist.
- No ring may overlap the tower or another ring.
- No dance asks for an odd cycle of touching rings.

From the owner:

- Damage to a save costs only the part that's damaged. A bad attempt starts that dance afresh and keeps its stars, bad stars count as none, and a bad "last played" counts as dance 1. Only a save that can't be read at all starts everything afresh.
- An arrow key never moves a ring against the arrow, into the houses or further into them. A step that would cross a wall stops at it. If the ring already meets or crosses that wall, the key does nothing.
- Start over after a win begins a fresh attempt with no hints. Undo leads back through that attempt's moves to the win, with the rings, score, hints and stars that it had.
- A won square offers no Undo or Redo. A reload, another dance or another tab's move ends Undo.
- "All dances" lists under "Your encores" each encore that has a star, a hint that still counts, or a square or score that differs from its start, lowest number first.
- Random encore can give every number from 13 to 9999, and no other.
- A replay can earn the star for no hints.
- Dancers in a loop of rings needn't meet exactly at each clap.
- A player who edits their own save may award themselves stars.
- Pointing at, holding, tapping or focusing a ring picks out its partners and its rows in the checklist, and draws its cords on top. Pointing at or tapping a row does that for its pair.

From the owner, about homemade dances:

- A finished square has 3 to 10 rings, all linked through partners, and up to eight trees, wells or stalls. Rings that touch are partners. Nothing overlaps anything or runs into the houses, some pair of partners both have maypoles, and there's no odd cycle.
- A title has up to 30 characters, and is "My dance" if blank.
- The start is the finished square after a player's moves, with some pair of partners at maypoles apart or overlapping. Par is how many dancers must change rings to get back. Changing anything but the title resets the start.
- Undo and Redo cover every change to the draft, including a Remix, and the draft is kept between visits.
- An address holds the whole dance in at most 600 characters, and gives everyone the same dance, in every release.
- Whatever its address says, a homemade dance that opens can be won in par, can't be won by dragging alone, and has no odd cycle.
- An address that's cut short, or holds a dance that the workshop would refuse, says so, offers the last dance, and changes nothing that's saved.
- Dances that differ in anything each have their own attempt and stars. "All dances" lists each one that was made or opened, once, newest first. After one, Next dance opens "All dances".
- Nothing that's made or opened, and no damage to a draft or a homemade dance's save, costs another dance's square or stars.

Where the brief is silent, I decided that:

- Rings that aren't partners mustn't touch either, since they could be turning the same way.
- Some rings stand at maypoles, and can be resized but not moved. Every dance starts with two of them who are partners and don't touch, which is what makes the counts matter.
- A dance's number always means the same square, in every release.
- A ring has 4 to 12 dancers, and has to stay inside the square and clear of its trees, wells and stalls.
- A dragged ring is pulled up to 30 cm toward a spot where it fits better. That doesn't loosen the judging. An arrow's step is pulled too, unless Shift is held or a wall cuts it short.
- Any arrangement that keeps the rules wins, once the last move is let go.
- Where rings overlap, the pointer takes a ring's middle first, then a dancer, then a floor, then a band.
- Hints count until the dance is won, even after Start over.
- Undo remembers 1000 moves. Past the oldest of those, it goes straight to the win that was started over, if there is one.
- On a slow device, "All dances" opens with the encores that it has found in about half a second, and the rest follow.
- An address with no number opens the dance that was played last, and then names it, unless it's the first.
- Two tabs on the same dance share one attempt, with its hints. A move in one shows in the other, and clears the other's Undo. The best stars are always kept.

## What's proved

- **Dancers are conserved.** Every game, even one taken up from a save, has as many as its puzzle began with, and its maypoles haven't moved. A transfer moves exactly one dancer, is refused only at the limits of 4 and 12 or within one ring, and changes no other ring's count.
- **Size follows from count.** A ring is judged as a circle of 28 cm plus 20 cm for each dancer.
- **The judge is exact.** It calls a square solved exactly when partners are from 0 to 20 cm apart, other rings are further, no ring overlaps anything and every ring is inside the walls. The checklist is given each pair of partners, with a gap that's less than a centimeter from the true one and agrees with the verdict on that pair.
- **No puzzle has an odd cycle of partners,** and in a solved square any two rings that touch have been given opposite directions.
- **Every puzzle has a solution** with the same dancers and maypoles, and doesn't start out solved.
- **Dragging alone can't solve any dance.** Wherever the rings are put, it's unsolved while they all have the counts that they began with.
- **Moving a ring is free.** The score starts at 0, each move adds just the dancers who changed rings, and no move changes par. Par is how many dancers have to change rings to reach the maker's solution.
- **An arrow's step** never goes against the arrow, or into the houses on any side, or further into them. It stops at a wall that it would cross, goes nowhere if the ring has already reached that wall, and otherwise gains ground. That each key takes its own step, and that a blocked one leaves nothing to undo, is only tested.
- **Each star is earned as described.** An unsolved square earns none. A solved one earns one, another exactly when the score is at most par, and another exactly when there were no hints. Fewer moves or hints never earn fewer stars, however the rings are arranged.
- **Saving an attempt keeps the better of its stars and the earlier ones,** and changes no other dance's attempt or stars. A game is rebuilt from a save, with its rings and score, exactly when it has the puzzle's rings, dancers and maypoles.
- **Random encore's draw** is never below 13 or above 9999. That it can give each of those numbers is only tested.

The three about puzzles and dragging hold because each of the maker's proposals is checked, on every call, and is thrown away if it fails. The maker's search isn't proved.

The proofs stop at these rules. That the page calls them with the right game and number of hints, saves the answer and draws it, is only tested. So are finding a dance's own save and its hints, the sum that counts its dancers, and that every square has a tower to keep clear of. A save's score, hints and stars are taken on trust.

## What's only tested

- **For all 9999 numbers,** that the maker finds a puzzle, that it can be solved in par by a player's moves, and that it's still the square that was published. That last is a fingerprint in program.tests. If it fails, old links and saves would break, so mend the maker and leave the fingerprint alone. These tests run as native code, and `stet test --js site/src/program.tests` runs them as the page's JavaScript.
- **That what's drawn is what's judged,** by measuring the page in Chromium. On the named dances and three encores, that's the place and size of each landmark, ring and band, and where each dancer stands. On the first dance, it's also where the paint of the walls, landmarks and bands ends, to within 2 cm, and the cords, gauges, hints and turning square. A tree is judged as the circle around its lobes, whose notches are up to a tenth of its radius deep.
- That each named dance can be won on the page.
- **That damage to a save costs only the damaged part,** by putting impossible values in place of each number, entry and list of one.
- **That Undo brings back a win** with its own hints and stars, even after more than 1000 moves.
- **Which encores are listed,** and that 300 fit a phone. The time was only measured by hand: with 300, the dialog opened in 0.2 to 0.6 s, and in 0.9 s with the processor slowed four times.
- The magnet, what the pointer picks, the first dance's lesson, the hints, Undo, saving, two tabs, links, and the words and marks for what's in the way.
- That partners are seen to turn opposite ways at the same speed. That dancers meet face to face is tested just for a chain, since in a loop they may not.
- Every gesture, including interrupted ones.
- When each note is due, and that Chromium plays notes once the first dance is solved.

The only colors that a test sees are those of the first dance's bands, which have to stand out. Nobody has listened to the sound, or tried the page with a screen reader or on a real phone.

## The code

It's all in site/src, where a view's styles and a module's tests are beside it. The tests share samples.tests, playing.tests, which works the page, and measuring.tests, which measures it. The scripts in test/ open the built site in Chromium.

| | |
|-|-|
| The rules | geometry, ring, judge, puzzle, game |
| Making puzzles | sketch, maker, program |
| Other plain functions | magnet, arrows, picking, report, advice, coaching, choreography, progress, troupe |
| State | session, hand, commands, festival, band |
| Views | app, board, scenery, dancers, links, finale, panel, checklist, stars, chooser, help |

The page uses Stet's look, icons, dialogs, shortcuts and extra/undo. It leaves these parts:

- extra/data_table, since the checklist is a short list and the encores are a grid of buttons, each in a fixed order with nothing to sort, filter or select.
- extra/zoomable and extra/gestures, which pan and zoom a whole picture. Here a drag moves one piece, and the square is always in view.
- Toasts and tooltips. A refusal is shown in the advice box, where it can't cover the square and a finger doesn't need to hover.
