# Rings Around the Drum Tower

A puzzle for the browser. At a summer festival, dancers join hands in rings, and a ring's size depends on how many they are. Move rings and dancers until every ring just touches its partners and hits nothing. Then dusk falls, the rings turn against each other like gears, and the whole square turns with them.

There are twelve named dances, and then encores up to number 9999. An address such as `/?dance=517` gives a friend the same square. In the workshop you can make a dance of your own, and send that too. Progress is kept in the browser.

    stet run --watch    # serves it at http://127.0.0.1:8080
    stet test           # needs Node 22.15 or later, and Chromium
    stet test --scripts # also runs the scripts in test/, which need Python 3.10 or later
    stet prove
    stet release        # writes the site to site/dist

It's written in Stet, whose pages are experimental. It has been tried only in Chromium.

## How to play

| To | Pointer or finger | Keyboard |
|-|-|-|
| Move a ring | Drag its middle | Tab to it and use the arrows, with Shift for small steps |
| Move a dancer | Drag them to another ring, or tap one ring and then another | Enter on one ring and then another |
| See who partners whom | Point at or tap a ring, or a row of the checklist | Tab to it |
| Let go | Tap the ground | Escape |

## The workshop

"Make a dance", in All dances, opens your draft. "Remix", on a won dance, replaces the draft with your winning square, and Undo brings the old one back.

1. **Arrange the finished square.** Rings that touch are partners. The page lists what's still wrong, and marks any odd loop, which would jam because partners turn opposite ways.
2. **Set the start,** by scrambling that square with a player's moves. Par shows as you go.
3. **Finish** opens the dance, and offers its address to copy. It's then listed in All dances, under "Homemade".

| In the finished square, to | Pointer or finger | Keyboard |
|-|-|-|
| Add a ring or a landmark | Press Ring, Tree, Well or Stall | The same, and the new one takes the focus |
| Move one | Drag it | Tab to it and use the arrows, with Shift for small steps |
| Change a ring's dancers or maypole | Tap it, and use the controls beside the square | Plus, minus and M, or Enter and then those controls |
| Remove one | Tap it, and press Remove | Delete |

"Rename", beside the title of any homemade dance, gives it a new title and so a new address, and keeps your progress.

## Rules that must always hold

1. The number of dancers in a dance never changes.
2. A ring's size follows from its count alone. Its radius is 28 cm, plus 20 cm for each dancer.
3. Two rings touch when the gap between them is from 0 to 20 cm. That one tolerance is drawn as a pale band around each ring, and on each gauge in the checklist.
4. No dance asks for an odd cycle of partners, since partners turn opposite ways and would jam.
5. Every dance that opens, whatever its address says, can be won in par and can't be won by dragging alone.
6. A dance's number or address gives everyone the same square, in every release.
7. Saved best stars never go down, and a failed save never leads a tab to erase what another tab has saved.
8. Damage to a save costs only the part that's damaged. Nothing that's made or opened costs another dance its square or stars.

## The other rules

### Winning

- A dance is won once the last move is let go, by any arrangement in which partners touch, other rings don't, and no ring overlaps anything or runs into the houses.
- A ring has 4 to 12 dancers. One at a maypole can be resized but not moved, and every dance starts with two partners at maypoles who are apart or overlapping.
- A dance earns a star for finishing, one for taking no hints, and one for moving no more dancers than par. Par is how many dancers must change rings to reach the maker's solution, so it can sometimes be beaten.
- Hints count until the dance is won, even after Start over. Start over after a win begins a fresh attempt with no hints, which can earn that star.
- In a loop of rings, dancers needn't meet exactly at each clap.

### The pointer and the keys

- Where rings overlap, the pointer takes a ring's middle first, then a dancer, then a floor, then a band.
- Straight after a click or tap, the keys act only on the piece that it marked as chosen, in play and in both steps of the workshop. After a tap that sends a dancer, that's the ring that took them, though the giver stays highlighted. After a press on the ground, it's none.
- Pointing at, holding, tapping or focusing a ring picks out its partners and its rows in the checklist, and draws its cords on top. A row does that for its pair. What was tapped or focused stays picked out until the ground is tapped, Escape is pressed or the focus moves on. A picked cord that would hide a shorter one bows aside.
- An arrow never moves a ring against the arrow, into the houses or further into them. A step stops at a wall, and does nothing if the ring already meets or crosses that wall.
- A magnet pulls a dragged ring up to 30 cm toward a spot where it fits better, which doesn't loosen the judging. It pulls an arrow's step too, unless Shift is held or a wall cuts the step short.
- A homemade solution may fit only to the centimeter. So in a homemade dance whose rings all have their finished counts, a ring that fits nowhere within the magnet's reach is pulled to its finished place, if that's within reach.
- In the workshop's finished square, the magnet pulls a ring toward any other, but never if that would add an overlap. It doesn't pull landmarks.

### Undo

- Undo remembers 1000 moves, and a won square offers no Undo or Redo.
- After a win is started over, Undo leads back through the new attempt, however long it is, to the win with its rings, score, hints and stars.
- A dance's Undo ends at a reload, another dance, a visit to the workshop, or another tab's move or renaming. The open dance's own tile in All dances just closes the list.
- The draft's Undo and Redo cover every change to it, and return to the step where the change was made. A burst of typing is one change, and going on or back is none. They last through visits to dances, and end at a reload or another tab's change to the draft.

### Addresses and the list of dances

- Random encore can give every number from 13 to 9999, and no other. No two numbers have the same solution, except that encore 39 is dance 5, so the page doesn't promise that an encore is new.
- An address with no dance opens the one that was played last, and then names it, unless it's dance 1. Opening or renaming a homemade dance counts as playing it.
- A homemade dance's address holds all of it in at most 600 characters. One that's cut short, or holds a dance that the workshop would refuse, says so, offers the last dance and changes nothing that's saved.
- A dance has been *played* if it has a star, a hint that still counts, or a square or score that differs from its start.
- All dances lists the encores that have been played under "Your encores", lowest number first. On a slow device, it opens with those that it has found in about half a second, and the rest follow.
- It lists each homemade dance once under "Homemade", newest first by when it was first made or opened in this browser. After a homemade dance, Next dance opens that list.

### The workshop

- A finished square has 3 to 10 rings, all linked through partners, and up to eight trees, wells or stalls. Rings that touch are partners. Nothing overlaps anything or runs into the houses, and there's no odd cycle.
- "Set the start" is offered only for such a square, and only if moving dancers could leave some two partners at maypoles apart or overlapping, so a square that goes on can be finished. Otherwise the page says why, and what to change.
- The start is the finished square after a player's moves. Changing anything but the title resets it.
- A new ring has 7 dancers, a new tree has a radius of 100 cm, and a new well or stall has one of 70. Whatever is added goes where there's most room.
- Remix replaces the draft without asking, so the old one is gone once its Undo ends. It leaves the title blank and keeps the sizes that it finds, so an address may have trees of 80 to 119 cm and wells and stalls of 60 to 79, and no other size.
- The draft is kept between visits. It opens at the step where it was left, or at the first if its square can't go on.

### Titles and renaming

- A title has up to 30 Unicode code points, so a flag or a joined emoji counts as several. Typing inside a full title drops its last character. A blank title is "My dance", and an invisible one is allowed.
- Any homemade dance can be renamed, won or not, and no numbered one. In Rename's dialog, Enter or Save renames it. Escape, Cancel, a press outside or saving the same title changes nothing.
- Renaming changes only the title, and so the address, where a reload resumes the dance. It isn't a move, and the dance keeps its square, score, hints, best stars, Undo, Redo and place in the list. The draft is left alone.
- The old address gives the old title as a dance that hasn't been played, which is listed again only once it's opened or played. Another tab that's showing it keeps that title and goes back to the start.
- Renaming is refused if the browser won't store it, or if the same dance has been played under the new title. The dialog then says so and stays open with what was typed, and nothing changes. A copy that hasn't been played is replaced.

### Saving

- Dances that differ in anything each have their own attempt and stars. All saves share the browser's 5 MB or so, and a homemade dance takes under 1 KB.
- Two tabs share one draft, and one attempt at each dance with its hints, so a change in one shows in the other.
- What the browser won't store still plays, and is kept until the tab is closed or reloaded. Once there's room, the next move is saved whatever other tabs have done, and brings along all that was waiting, from any dance and the draft.
- The exception is that an unsaved change gives way to one that another tab has since saved, to the same dance or the draft. So does a move that's made on top of it before this tab has heard. A move, a hint or a renaming is such a change, and just opening a dance isn't.
- When a win gives way, the better stars are kept, and saved at once if there's room. After a renaming, they stay with the old title.
- A notice tells of a failed save, until the numbered dances and the draft are saved. If it's dismissed, it comes back for a win that can't be saved, or for a failure after they've been saved. A homemade dance has its own warning, which can't be dismissed.
- A damaged attempt starts that dance afresh and keeps its stars, damaged stars count as none, and a damaged "last played" counts as dance 1. A draft loses only the damaged ring, landmark, title or start, and a lost ring takes the start with it. Only a save that can't be read at all starts afresh.
- A player who edits their own save may award themselves stars.

## What's proved

- **Dancers are conserved.** Every game, even one taken up from a save, has as many as its puzzle began with, and its maypoles haven't moved. A transfer moves exactly one dancer, is refused only at the limits of 4 and 12 or within one ring, and changes no other ring's count.
- **Size follows from count.** A ring is judged as a circle of 28 cm plus 20 cm for each dancer.
- **The judge is exact.** It calls a square solved exactly when partners are from 0 to 20 cm apart, other rings are further, no ring overlaps anything and every ring is inside the walls. The checklist is given each pair of partners, with a gap that's less than a centimeter from the true one and agrees with the verdict on that pair.
- **No puzzle has an odd cycle of partners,** and in a solved square any two rings that touch have been given opposite directions.
- **Every puzzle has a solution** with the same dancers and maypoles, and doesn't start out solved.
- **Dragging alone can't solve any dance.** Wherever the rings are put, it's unsolved while they all have the counts that they began with.
- **Moving a ring is free.** The score starts at 0, each move adds just the dancers who changed rings, and no move changes par. Par is how many dancers have to change rings to reach the maker's solution.
- **An arrow's step** never goes against the arrow, or into the houses on any side, or further into them. It stops at a wall that it would cross, goes nowhere if the ring has already reached that wall, and otherwise gains ground. That's proved for play and for setting a start. Arrows in the workshop's finished square are only tested. That each key takes its own step, and that a blocked one leaves nothing to undo, is only tested too.
- **Each star is earned as described.** An unsolved square earns none. A solved one earns one, another exactly when the score is at most par, and another exactly when there were no hints. Fewer moves or hints never earn fewer stars, however the rings are arranged.
- **A numbered dance's save has every star that the tab last found stored,** and every other dance's attempt.
- **Putting unsaved play onto a dance's save** loses none of that save's stars, nor better ones that were won since, and makes none up. If the saved square, score or hints have changed meanwhile, they stand, and if the attempt is just as it was, the unsaved one does.
- **A saved game is taken up,** with its rings and score, exactly when it has the puzzle's number of rings, total of dancers and maypoles.
- **Random encore's draw** is never below 13 or above 9999. That it can give each of those numbers is only tested.
- **Every dance can be won in par,** by sending dancers and placing rings. That the pointer and the arrows can reach those places is only tested.
- **A homemade dance is a puzzle, whatever its address said,** so the rules of play above hold for it. Its solution is its finished square, with that square's maypoles, and its partners are exactly the rings that touch there.
- **A finished square that the workshop accepts,** like that of every homemade dance, has 3 to 10 rings that are all linked through partners, at most eight landmarks, nothing that overlaps or runs into the houses, and two partners with maypoles. That every such square is let through if it has a start and no odd cycle, and that one with an odd cycle is stopped before Finish, is only tested.
- **A square that goes on has a start:** its dancers can be shared out so that two partners at maypoles don't touch. The rule about maypoles stops no square that has one. That a player's moves reach that start, and that Finish then takes it, is only tested.
- **A draft's start always has the finished square's dancers and maypoles.** Scrambling never changes the finished square, changing that square resets the start, and a new title changes nothing else.
- **An address's code has at most 452 characters.** The site's own address and `?h=` go before it.
- **Saving a homemade dance** writes only its own save and the note of what was played last. What it writes has been put onto the save that it has just read from the browser, and has at least that one's stars. That no two dances share a save is only tested.
- **Renaming changes only the title,** which is "My dance" if blank. The start, partners, landmarks, finished square and par are as before, and a save gives the same square, score, hints and stars under either title.
- **Renaming writes the new save before it touches the old,** and leaves the old one alone if it's refused. It writes only the saves of the two titles and the note of what was played last, and nothing at all if the tab finds that the dance has been played under the new title. Telling whether it has been played, that a save reads back as it was written, and that renaming goes through when it should, are only tested.

The rules about what a puzzle or a homemade dance must be are checked on every call: each square that the maker proposes, and each address, is thrown away if it breaks one. The maker's search isn't proved.

**That a tab reads the numbered dances' save again before it writes, and that an unsaved draft gives way, is only tested.** A browser has no lock on its storage, so if two tabs save within a few milliseconds of each other, one change may still be lost.

The proofs stop at these rules. That the page calls them with the right game and number of hints, saves the answer and draws it, is only tested. So are finding a dance's own save and its hints, the sum that counts its dancers, and that the judge is told of the tower and of each landmark. A save's score, hints and stars are taken on trust.

## What's only tested

- **For all 9999 numbers,** that the maker finds a puzzle, that it can be solved in par by a player's moves, that no other has its solution but for 5 and 39, and that it's still the square that was published. That last is a fingerprint in program.tests. If it fails, old links and saves would break, so mend the maker and leave the fingerprint alone. These tests run as native code, and `stet test --js site/src/program.tests` runs them as the page's JavaScript.
- **That what's drawn is what's judged,** by measuring the page in Chromium. On the named dances and three encores, that's the place and size of each landmark, ring and band, and where each dancer stands. On the first dance, it's also where the paint of the walls, landmarks and bands ends, to within 2 cm, and the cords, gauges, hints and turning square. A tree is judged as the circle around its lobes, whose notches are up to a tenth of its radius deep.
- That each named dance can be won on the page.
- **That damage to a save costs only the damaged part,** by putting impossible values in place of each number, entry and list of one.
- **That Undo brings back a win** with its own hints and stars, even after more than 1000 moves, and that dialogs and a dance's own tile leave Undo alone.
- **What two tabs show and keep as the storage fills and is freed,** against a model, on random play in two numbered dances, a homemade one and the draft. The notice, Rename and saves that a tab hasn't heard of have cases of their own.
- **That the keys act on the marked piece,** by pressing crowded squares at random with a mouse and a finger.
- **That a square goes on exactly if it can be finished,** against a slow model that tries every way to move dancers.
- **Which encores are listed,** and that 300 fit a phone. The time was only measured by hand: with 300, the dialog opened in 0.2 to 0.6 s, and in 0.9 s with the processor slowed four times.
- **That an address gives the same dance in every release,** by two codes in address.tests that were written apart from the page's code. If they fail, links that were sent would break, so mend the code and leave them alone.
- That a code reads back as the dance that was written, and is refused if it's cut short at any point or holds a dance that the workshop would refuse.
- **Which rings are unlinked, and which odd cycle is named,** against a slow model that tries every way to split up to ten rings.
- **That damage to a draft or a homemade dance's save** costs no other dance anything, and that a bad link changes nothing that's saved.
- Making a dance by pointer, by keyboard alone and by touch on a narrow screen, Remix, the draft's Undo, the Homemade list, and which partners are picked out. The list's time was only measured by hand: All dances opened in 0.5 s with 1000 homemade dances, and in 1.5 s with 5000. Opening a new one for the first time took 0.1 s and 0.2 s.
- **That the page keeps a renamed dance's** square, score, hints, stars, Undo, Redo and place in the list, by pointer, keyboard and touch, and what its old address and other tabs then show.
- **That a renaming which the browser won't store changes nothing that's saved,** by filling Chromium's storage and freeing it a little at a time.
- The magnet, what the pointer picks, the first dance's lesson, the hints, Undo, saving, two tabs, links, and the words and marks for what's in the way.
- That partners are seen to turn opposite ways at the same speed. That dancers meet face to face is tested just for a chain, since in a loop they may not.
- Every gesture, including interrupted ones.
- When each note is due, and that Chromium plays notes once the first dance is solved.

The only colors that a test sees are those of the first dance's bands, which have to stand out, and the page's background, which has to fill the window. Nobody has listened to the sound, or tried the page with a screen reader or on a real phone.

## The code

It's all in site/src, where a view's styles and a module's tests are beside it. The tests share samples.tests, playing.tests and making.tests, which work the page, and measuring.tests, which measures it. The scripts in test/ open the built site in Chromium.

| | |
|-|-|
| The rules | geometry, ring, judge, puzzle, game, perfect_play |
| Making puzzles | sketch, maker, program |
| Homemade dances | linkage, leeway, square, draft, homemade, address |
| Other plain functions | dance, layout, magnet, arrows, picking, placing, report, advice, guidance, coaching, choreography, progress, keepsake, unsaved, troupe |
| State | screen, session, scorebook, shelf, locker, saving, hand, keyboard, spotlight, workshop, arranging, commands, festival, band |
| Views | app, board, scenery, dancers, links, finale, panel, checklist, stars, share, rename, chooser, help, bad_link |
| The workshop's views | drafting_board, workbench, scrambling |

The page uses Stet's look, icons, dialogs, shortcuts and extra/undo, and a toast for a failed save. It leaves these parts:

- extra/data_table, since the checklist is a short list and the encores and homemade dances are grids of buttons, each in a fixed order with nothing to sort, filter or select.
- extra/zoomable and extra/gestures, which pan and zoom a whole picture. Here a drag moves one piece, and the square is always in view.
- Toasts and tooltips, for refusals. One is shown in the advice box, where it can't cover the square and a finger doesn't need to hover. Rename's is shown under its field.
- widgets/tabs, for the workshop's two steps, since the second is reached only by going on from the first.
- storage.slot, for the numbered dances and the draft. After a failed save it keeps the refused value and stops hearing other tabs, so they use locker.stet, with the same keys.
- storage.records, for homemade dances. It's read only after the page has opened, and the game takes up its save at once. Each has a key of its own in plain storage instead.
