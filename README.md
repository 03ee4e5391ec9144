# Rings Around the Drum Tower

This is a puzzle for the browser. At a summer festival, dancers join hands in rings, and a ring's size depends on how many they are. You move rings and dancers until every ring just touches its partners and hits nothing. Then dusk falls, the rings turn against each other like gears, and the whole square turns with them.

There are twelve named dances, and then encores up to number 9999. An address such as `/?dance=517` gives a friend the same square. In the workshop you can make a dance of your own, and send that too. Progress is kept in the browser.

## Win the first dance

You need Stet, and Node 22.15 or later. Run this from the project's top, and open http://127.0.0.1:8080.

    stet run --watch

The first dance has three rings: Poppy has 9 dancers, Lupin 8 and Broom 11. Poppy and Lupin are partners who stand 51 cm apart, and maypoles hold them in place, so they have to grow.

1. Click the middle of Broom, then Poppy, then Lupin. Broom sends a dancer to each, and the checklist says that Poppy and Lupin are touching.
2. Click Broom again, to stop sending.
3. Press the up arrow 19 times and the left arrow 15 times, which takes Broom around the tower to Lupin. You could also drag it there by its middle.

The page says "The whole square turns!" and gives you three stars.

The question mark at the top of the page explains the controls, for a pointer and for the keyboard. "All dances" lists the dances, and its "Make a dance" opens the workshop. There you arrange a finished square, set the start by scrambling it, and press Finish to get an address. "Remix", on a won dance, opens the workshop with your winning square.

## Rules that must always hold

1. The number of dancers in a dance never changes.
2. A ring's size follows from its count alone. Its radius is 28 cm, plus 20 cm for each dancer.
3. Two rings touch when the gap between them is from 0 to 20 cm. That one tolerance is drawn as a pale band around each ring, and on each gauge in the checklist.
4. No dance asks for an odd cycle of partners, since partners turn opposite ways and would jam.
5. Every dance that opens, whatever its address says, can be won in par and can't be won by dragging alone.
6. A dance's number or address gives everyone the same square, in every release.
7. Saved best stars never go down, and a failed save never leads a tab to erase what another tab has saved.
8. Damage to a save costs only the part that's damaged. Nothing that's made or opened costs another dance its square or stars.

## The other rules

### Winning

- A dance is won once the last move is let go, by any arrangement in which partners touch, other rings don't, and no ring overlaps anything or runs into the houses.
- A ring has 4 to 12 dancers. One at a maypole can be resized but not moved, and every dance starts with two partners at maypoles who are apart or overlapping.
- A dance earns a star for finishing, one for taking no hints, and one for moving no more dancers than par. Par is how many dancers must change rings to reach the maker's solution, so it can sometimes be beaten.
- Hints count until the dance is won, even after Start over. Start over after a win begins a fresh attempt with no hints, which can earn that star.
- In a loop of rings, dancers needn't meet exactly at each clap.

### The pointer and the keys

- Where rings overlap, the pointer takes a ring's middle first, then a dancer, then a floor, then a band.
- Straight after a click or tap, the keys act only on the piece that it marked as chosen, in play and in both steps of the workshop. After a tap that sends a dancer, that's the ring that took them, though the giver stays highlighted. After a press on the ground, it's none.
- Pointing at, holding, tapping or focusing a ring picks out its partners and its rows in the checklist, and draws its cords on top. A row does that for its pair. What was tapped or focused stays picked out until the ground is tapped, Escape is pressed or the focus moves on. A picked cord that would hide a shorter one bows aside.
- An arrow never moves a ring against the arrow, into the houses or further into them. A step stops at a wall, and does nothing if the ring already meets or crosses that wall.
- A magnet pulls a dragged ring up to 30 cm toward a spot where it fits better, which doesn't loosen the judging. It pulls an arrow's step too, unless Shift is held or a wall cuts the step short.
- A homemade solution may fit only to the centimeter. So in a homemade dance whose rings all have their finished counts, a ring that fits nowhere within the magnet's reach is pulled to its finished place, if that's within reach.
- In the workshop's finished square, the magnet pulls a ring toward any other, but never if that would add an overlap. It doesn't pull landmarks.

### Undo

- Undo remembers 1000 moves, and a won square offers no Undo or Redo.
- After a win is started over, Undo leads back through the new attempt, however long it is, to the win with its rings, score, hints and stars.
- A dance's Undo ends at a reload, another dance, a visit to the workshop, or another tab's move or renaming. The open dance's own tile in All dances just closes the list.
- The draft's Undo and Redo cover every change to it, and return to the step where the change was made. A burst of typing is one change, and going on or back is none. They last through visits to dances, and end at a reload or another tab's change to the draft.

### Addresses and the list of dances

- Random encore can give every number from 13 to 9999, and no other. No two numbers have the same solution, except that encore 39 is dance 5, so the page doesn't promise that an encore is new.
- An address with no dance opens the one that was played last, and then names it, unless it's dance 1. Opening or renaming a homemade dance counts as playing it.
- A homemade dance's address holds all of it in at most 600 characters. One that's cut short, or holds a dance that the workshop would refuse, says so, offers the last dance and changes nothing that's saved.
- A dance has been *played* if it has a star, a hint that still counts, or a square or score that differs from its start.
- All dances lists the encores that have been played under "Your encores", lowest number first. On a slow device, it opens with those that it has found in about half a second, and the rest follow.
- It lists each homemade dance once under "Homemade", newest first by when it was first made or opened in this browser. After a homemade dance, Next dance opens that list.

### The workshop

- A finished square has 3 to 10 rings, all linked through partners, and up to eight trees, wells or stalls. Rings that touch are partners. Nothing overlaps anything or runs into the houses, and there's no odd cycle.
- "Set the start" is offered only for such a square, and only if moving dancers could leave some two partners at maypoles apart or overlapping, so a square that goes on can be finished. Otherwise the page says why, and what to change.
- The start is the finished square after a player's moves. Changing anything but the title resets it.
- A new ring has 7 dancers, a new tree has a radius of 100 cm, and a new well or stall has one of 70. Whatever is added goes where there's most room.
- Remix replaces the draft without asking, so the old one is gone once its Undo ends. It leaves the title blank and keeps the sizes that it finds, so an address may have trees of 80 to 119 cm and wells and stalls of 60 to 79, and no other size.
- The draft is kept between visits. It opens at the step where it was left, or at the first if its square can't go on.

### Titles and renaming

- A title has up to 30 Unicode code points, so a flag or a joined emoji counts as several. Typing inside a full title drops its last character. A blank title is "My dance", and an invisible one is allowed.
- Any homemade dance can be renamed, won or not, and no numbered one. In Rename's dialog, Enter or Save renames it. Escape, Cancel, a press outside or saving the same title changes nothing.
- Renaming changes only the title, and so the address, where a reload resumes the dance. It isn't a move, and the dance keeps its square, score, hints, best stars, Undo, Redo and place in the list. The draft is left alone.
- The old address gives the old title as a dance that hasn't been played, which is listed again only once it's opened or played. Another tab that's showing it keeps that title and goes back to the start.
- Renaming is refused if the browser won't store it, or if the same dance has been played under the new title. The dialog then says so and stays open with what was typed, and nothing changes. A copy that hasn't been played is replaced.

### Saving

- Dances that differ in anything each have their own attempt and stars. All saves share the browser's 5 MB or so, and a homemade dance takes under 1 KB.
- Two tabs share one draft, and one attempt at each dance with its hints, so a change in one shows in the other.
- What the browser won't store still plays, and is kept until the tab is closed or reloaded. Once there's room, the next move is saved whatever other tabs have done, and brings along all that was waiting, from any dance and the draft.
- The exception is that an unsaved change gives way to one that another tab has since saved, to the same dance or the draft. So does a move that's made on top of it before this tab has heard. A move, a hint or a renaming is such a change, and just opening a dance isn't.
- When a win gives way, the better stars are kept, and saved at once if there's room. After a renaming, they stay with the old title.
- A notice tells of a failed save, until the numbered dances and the draft are saved. If it's dismissed, it comes back for a win that can't be saved, or for a failure after they've been saved. A homemade dance has its own warning, which can't be dismissed.
- A damaged attempt starts that dance afresh and keeps its stars, damaged stars count as none, and a damaged "last played" counts as dance 1. A draft loses only the damaged ring, landmark, title or start, and a lost ring takes the start with it. Only a save that can't be read at all starts afresh.
- A player who edits their own save may award themselves stars.

### A rule that the page breaks

Renaming ends Undo if the browser had refused to save the dance's last move. To see it, fill the storage, make a move, free the storage and rename the dance. The square and stars are kept. It's left for the owner to decide, since it was found during a tidying that was to change no behavior. The cause is that `session.catch_up` takes the renaming's save for another tab's.

## What's proved

`stet prove` proves these for every input.

- **Dancers are conserved.** Every game, even one taken up from a save, has as many as its puzzle began with, and its maypoles haven't moved. A transfer moves exactly one, and is refused only at the limits of 4 and 12 or within one ring.
- **The judge is exact.** It takes a ring's size from its count, and calls a square solved exactly when the rule for winning is met. The gap that the checklist is given is less than a centimeter from the true one, and agrees with the verdict.
- **Every dance can be won in par, and none by dragging alone.** None has an odd cycle or starts out solved, and in a solved square any two rings that touch are given opposite directions.
- **The score and the stars follow the rules.** The score counts just the dancers who changed rings, no move changes par, and fewer moves or hints never earn fewer stars.
- **An arrow's step keeps to its rule about walls,** in play and in setting a start, and gains ground wherever there's room.
- **Random encore draws a number from 13 to 9999.**
- **A square that the workshop accepts** has 3 to 10 linked rings and at most eight landmarks, and nothing in it overlaps or runs into the houses. Its dancers can be shared out so that two partners at maypoles don't touch, and the rule about maypoles stops no square where they can.
- **A draft's start has the finished square's dancers and maypoles.** Scrambling never changes that square, changing the square resets the start, and a new title changes nothing else.
- **A homemade dance is a puzzle like any other,** whose solution is its finished square and whose partners are the rings that touch there. Its address's code has at most 452 characters.
- **A saved game is taken up** exactly when it has the puzzle's number of rings, total of dancers and maypoles.
- **Saving loses no stars.** The numbered dances' save keeps every star that the tab last found stored, and every other dance's attempt. Saving a homemade dance keeps the stars that were just read from the browser, and writes only its own save and the note of what was played last.
- **Unsaved play gives way** to a square, score or hints that have been saved since. It keeps the better stars, and makes none up.
- **Renaming changes only the title.** It writes the new save before it touches the old, writes no third dance's, and writes nothing if it finds that the dance has been played under the new title.

The maker's search isn't proved. What a puzzle must be is checked on every call instead, so a square that the maker proposes or an address holds is thrown away if it breaks a rule.

## What's only tested

Every other rule is only tested. So is that the page calls the proved functions with the right game and hints, and then saves and draws their answers. These gaps are the nearest to the proofs:

- It's only tested that the pointer and the arrows can reach a solution, that the judge is told of every landmark, and that the sum which counts the dancers is right.
- It's only tested that the workshop lets every good square through, that it stops an odd cycle before Finish, and that a player's moves reach a start which Finish takes. Slow models check these.
- It's only tested that an address or a save reads back as it was written, that no two dances share a save, and that the page can tell whether a dance has been played. A save's score, hints and stars are taken on trust.
- It's only tested that a tab reads the numbered dances' save again before it writes, and that an unsaved draft gives way. Two tabs play at random against a model, as the storage fills and is freed. A browser has no lock on its storage, so if two tabs save within a few milliseconds, one change may still be lost.

For all 9999 numbers, the tests make the puzzle, win it in par and compare it with a fingerprint in program.tests. address.tests has two codes that were written apart from the page's code. **If a fingerprint or one of those codes fails, old links and saves would break, so mend the code and leave the test alone.**

The tests also measure the page in Chromium, to check that what's drawn is what's judged. A tree is judged as the circle around its lobes. The only colors that they see are the first dance's bands and the page's background.

Speed was only measured by hand: All dances opens in about 1.5 s with 5000 homemade dances. The page has been tried only in Chromium, and Stet's pages are experimental. Nobody has listened to the sound, or tried a screen reader or a real phone.

## The code

    stet test            # needs Chromium
    stet test --scripts  # also runs the scripts in test/, which need Python 3.10 or later
    stet prove
    stet release         # writes the site to site/dist

The code is all in site/src, where a view's styles and a module's tests are beside it.

| Part | Plain functions | State | Views |
|-|-|-|-|
| The rules | geometry, ring, judge, puzzle, game, coaching, perfect_play, indexes | | |
| Numbered dances | sketch, maker, program | | |
| Play | dance, layout, report, advice, choreography, troupe | screen, session, commands, festival, music | app, board, play_panel, panel_parts, checklist, scenery, dancers, links, finale, stars, chooser, help |
| The pointer and keys | picking, magnet, arrows, placing | gesture, hand, arranging, keyboard, spotlight | |
| The workshop | square, editing, pairing, clash, linkage, leeway, readiness, guidance, draft | workshop | arranging_board, arranging_panel, scrambling_panel, title_field |
| Homemade dances | homemade, address | | share, rename, bad_link |
| Saving | keepsake, progress, unsaved, salvage | saving, scorebook, shelf, locker | notice |

Every save of a dance or the draft goes through saving.stet, and every drag through gesture.stet. The workshop's two steps are called *arranging* and *scrambling*. A *landmark* is the tower, a tree, a well or a stall, though the saved draft and the markup call the last three props.

Rules that span modules have tests of their own, in opening.tests, undo.tests, two_tabs.tests and damage.tests. The tests share the helpers in samples.tests, playing.tests, moves.tests, making.tests, storing.tests and measuring.tests. The maker's tests run as native code, and `stet test --js site/src/program.tests` runs them as the page's JavaScript.

The page uses Stet's look, icons, dialogs, shortcuts and extra/undo, and a toast for a failed save. It leaves these parts:

- extra/data_table isn't needed, since the checklist and the lists of dances have a fixed order, and nothing to sort, filter or select.
- extra/zoomable and extra/gestures pan and zoom a whole picture, but here a drag moves one piece.
- Toasts and tooltips don't suit a refusal. It's shown in the advice box, or under Rename's field, where it can't cover the square and a finger needn't hover.
- widgets/tabs doesn't suit the workshop, whose second step is reached only by going on from the first.
- storage.slot keeps a refused value and stops hearing other tabs, so only the mute setting uses it.
- storage.records is read only after the page has opened, and a homemade dance needs its save at once.
