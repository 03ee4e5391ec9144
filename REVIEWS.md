# Reviews

Bugs 1 to 5 below have since been fixed, and README.md gives the owner's decisions.

## 2027-01-09, after Rename

I read the rules, the state and the main views, and tried the built site in Chromium. There are two bugs. Both lose stars, and both need two tabs and a browser whose storage is or was full, so they'll be rare.

Below, June is the ticket's "Six for June", which starts at 5 7 7 9 7 7. To fill the storage, run `FILL` from test/full_storage.py in the page. To free it, remove the key `filler`.

### Bug 1. A tab that couldn't save a homemade dance later erases the stars that another tab saved

**Input.** Open June in tab A, and fill the storage. In A, send a dancer from Lupin to Iris. It says that it couldn't save. Open June in tab B, and win by sending two of Iris's dancers to Poppy. That save fits, and "Homemade" lists June with 3 stars. Close B, press Undo in A, and reload.

**Right answer.** June keeps its 3 stars. README.md says "The best stars are always kept", and called it proved that saving a homemade dance "keeps the better of its stars and the earlier ones".

**What it did.** The Undo took A's warning away, and June is listed with 0 stars for good.

Rename loses them too, in two ways:

- Open June in A, fill the storage, take a hint and free the storage. Win June in B with 3 stars. In A, rename it "Reel". The ticket says that a renamed dance keeps its best stars, but the list has only "Reel", with 0, and B's win is gone.
- In A, open the same dance as "Six for Jume", fill the storage, and open June's address. Go back to "Six for Jume" by All dances, and free the storage. Win June in B with 3 stars. In A, rename "Six for Jume" to "Six for June". README.md says that this is refused, since that title has been played. It went through, and the list has only "Six for June", with 0 stars.

### Bug 2. After one failed save, a tab can stop saving numbered dances, and doesn't say so again

**Input.** Open dance 2 in tab A, fill the storage and take a hint. Dismiss "Your changes couldn't be saved on this device", and free the storage. In tab B, open dance 3, take a hint and close the tab. In A, choose dance 1 from All dances, win it with 3 stars, and reload.

**Right answer.** There's room, so the win is saved, as README.md's "Progress is kept in the browser" promises. Failing that, the page says that it wasn't. Without tab B, A does save again once there's room.

**What it did.** A showed the win and its 3 stars, with no warning anywhere on the page. After the reload, dance 1 was at its start with no stars. Nothing that A did after B's hint had been saved.

### For the owner to decide

- **Remix can cost a draft for good.** It replaces the draft without asking, and only Undo brings that back. I made a draft of ten rings, pressed Remix on a won dance and reloaded, and the draft was gone. README.md gives both rules, but not what they come to together.
- **Typing inside a full title drops its last character.** In Rename, adding the missing "u" to "Six for Jne and all of my pals" gives "Six for June and all of my pal". The field could refuse the key instead.
- **A title can be invisible.** One zero-width space isn't taken as blank, so it doesn't become "My dance".

### Tried, and found right

- 520 random steps in two tabs, against a model: sending dancers, hints, Undo, Redo, Start over, Rename, links and reloads. Both tabs were compared after each step, and the list after every tenth.
- Renaming to 16 odd titles, such as markup, joined emoji, a byte order mark, a NUL and half a surrogate pair, each followed by a reload and the bare address.
- In Rename's dialog: an input method at the limit, Save while composing, a held Enter, a double click, Ctrl+Z, dragging a selection out of it, and a screen 390 pixels wide. Back and Forward after renaming.
- Addresses that are empty, cut short, have more after them, gain a dancer or start solved. Finished squares with gaps of -1, 0, 20 and 21 cm, winning under par, and a solution that fits only to the centimeter, by pointer and by keyboard. Arrows at and beyond the walls.
- Huge and negative places in a damaged list, which cost no dance its stars. With 2000 homemade dances, opening, renaming and listing each took about a second or less.

I didn't try sound, a screen reader, a real phone or another browser.

## 2027-01-09, a second look

I looked where the review above didn't: the workshop, the numbered dances, gestures and sound, all in the built site in Chromium. There are three more bugs, which need only one tab. None costs a star. The code hasn't changed, so bugs 1 and 2 are still open.

Places are in centimeters from the tower, with y pointing down. June is as above.

### Bug 3. After a click on one piece, Delete and the other keys can act on another

**Input.** Win June, and press Remix. Drag Fern to (-312, -63), on top of Iris. Click Iris's middle, at (-346, 0). Iris gets the halo, and the panel shows "Iris" with its Remove button. Press Delete.

**Right answer.** Iris is removed, or else nothing is. It's the piece that was clicked, and the only one that the page marks as chosen.

**What it did.** It removed Fern, and left Iris. Undo brings Fern back. These go wrong too:

- With Fern at (-400, -130), click Iris's middle and press plus and Up. Fern gains the dancer, and Fern moves.
- With a well at (-346, 40), click Iris's middle and press Delete. The panel said "Iris", and the well goes.
- Nothing has to overlap. Straight after the Remix, click Poppy's rim beside Lupin, at (263, 144), and press Delete. The panel said "Poppy", and Lupin goes.
- In play, drag June's Fern to (-400, -130) and click Iris's middle. The advice names Iris, and Down moves Fern.

### Bug 4. Choosing the dance that's already open ends Undo, and with it the way back to a win

**Input.** Win June, and press Start over. Open All dances, and press June's own tile, which is marked as the current one.

**Right answer.** Undo still brings back the win, as it does if the dialog is left by Close. The owner's rule in README.md is that "A reload, another dance or another tab's move ends Undo", and this is none of those.

**What it did.** Undo is disabled, and Ctrl+Z does nothing. The stars are kept, but the winning square is gone, and Remix isn't offered until the dance is won again. Dance 1 loses its Undo in the same way.

### Bug 5. Encore 39 is dance 5

**Input.** Open `/?dance=5`, "Maypole Row", and then `/?dance=39`.

**Right answer.** Two different squares. All dances says "Every encore is a new square."

**What it did.** They're the same puzzle, with the same start, landmarks, partners and solution. No other two of the 9999 numbers share a solution. README.md also promises that a number always means the same square, so the owner has to say which promise gives way.

### For the owner to decide

- **After a failed save, a tab can erase another tab's work on the draft.** In tab A's workshop, fill the storage, add a ring and free the storage. In tab B, add a tree and a well, which are saved. A doesn't show them. Add a ring in A, and they're gone from B too, with no Undo. README.md says "Two tabs share one draft", and its warning about a full browser names only stars and numbered dances.
- **A visit to the workshop ends a dance's Undo,** though the draft's Undo lasts through visits to dances. README.md doesn't list it among the things that do.

### Tried, and found right

- About 12,000 random steps by mouse, touch and keyboard, in the workshop and in play, with keys and buttons pressed in the middle of drags. Nothing panicked, the dancers on the square always came to the total shown, and each reload gave back the same square. In the finished square, the number of partners and of overlapping rings always matched my own geometry.
- Double clicks on a tile, Remix and Start over, a double tap on a tile, and a held Enter on Next dance. None set off the button that took its place.
- A finger that carries a dancer over another ring and lets go outside the picture. Back to a page in the browser's cache, after its dance or the draft had changed.
- Storage that's blocked altogether, saves that can't be read, and huge saved scores. Odd numbers after `?dance=`.
- The workshop's title at its limit, with an input method and with Ctrl+Z.
- Notes stop for mute, Pause and the workshop, and mute lasts through a reload. I counted them, and didn't listen.
- Five screens from 320 to 900 pixels wide, upright and sideways, none of which scrolled sideways. With 9000 starred encores in the save, a hint took 0.4 s and the whole list 2.4 s.

I didn't try a screen reader, a real phone or another browser.
