# Reviews

## 2027-01-09, after Rename

I read the rules, the state and the main views, and tried the built site in Chromium. There are two bugs. Both lose stars, and both need two tabs and a browser whose storage is or was full, so they'll be rare.

Below, June is the ticket's "Six for June", which starts at 5 7 7 9 7 7. To fill the storage, run `FILL` from test/full_storage.py in the page. To free it, remove the key `filler`.

### Bug 1. A tab that couldn't save a homemade dance later erases the stars that another tab saved

**Input.** Open June in tab A, and fill the storage. In A, send a dancer from Lupin to Iris. It says that it couldn't save. Open June in tab B, and win by sending two of Iris's dancers to Poppy. That save fits, and "Homemade" lists June with 3 stars. Close B, press Undo in A, and reload.

**Right answer.** June keeps its 3 stars. README.md says "The best stars are always kept", and called it proved that saving a homemade dance "keeps the better of its stars and the earlier ones".

**What it did.** The Undo took A's warning away, and June is listed with 0 stars for good.

Rename loses them too, in two ways:

- Open June in A, fill the storage, take a hint and free the storage. Win June in B with 3 stars. In A, rename it "Reel". The ticket says that a renamed dance keeps its best stars, but the list has only "Reel", with 0, and B's win is gone.
- In A, open the same dance as "Six for Jume", fill the storage, and open June's address. Go back to "Six for Jume" by All dances, and free the storage. Win June in B with 3 stars. In A, rename "Six for Jume" to "Six for June". README.md says that this is refused, since that title has been played. It went through, and the list has only "Six for June", with 0 stars.

### Bug 2. After one failed save, a tab can stop saving numbered dances, and doesn't say so again

**Input.** Open dance 2 in tab A, fill the storage and take a hint. Dismiss "Your changes couldn't be saved on this device", and free the storage. In tab B, open dance 3, take a hint and close the tab. In A, choose dance 1 from All dances, win it with 3 stars, and reload.

**Right answer.** There's room, so the win is saved, as README.md's "Progress is kept in the browser" promises. Failing that, the page says that it wasn't. Without tab B, A does save again once there's room.

**What it did.** A showed the win and its 3 stars, with no warning anywhere on the page. After the reload, dance 1 was at its start with no stars. Nothing that A did after B's hint had been saved.

### For the owner to decide

- **Remix can cost a draft for good.** It replaces the draft without asking, and only Undo brings that back. I made a draft of ten rings, pressed Remix on a won dance and reloaded, and the draft was gone. README.md gives both rules, but not what they come to together.
- **Typing inside a full title drops its last character.** In Rename, adding the missing "u" to "Six for Jne and all of my pals" gives "Six for June and all of my pal". The field could refuse the key instead.
- **A title can be invisible.** One zero-width space isn't taken as blank, so it doesn't become "My dance".

### Tried, and found right

- 520 random steps in two tabs, against a model: sending dancers, hints, Undo, Redo, Start over, Rename, links and reloads. Both tabs were compared after each step, and the list after every tenth.
- Renaming to 16 odd titles, such as markup, joined emoji, a byte order mark, a NUL and half a surrogate pair, each followed by a reload and the bare address.
- In Rename's dialog: an input method at the limit, Save while composing, a held Enter, a double click, Ctrl+Z, dragging a selection out of it, and a screen 390 pixels wide. Back and Forward after renaming.
- Addresses that are empty, cut short, have more after them, gain a dancer or start solved. Finished squares with gaps of -1, 0, 20 and 21 cm, winning under par, and a solution that fits only to the centimeter, by pointer and by keyboard. Arrows at and beyond the walls.
- Huge and negative places in a damaged list, which cost no dance its stars. With 2000 homemade dances, opening, renaming and listing each took about a second or less.

I didn't try sound, a screen reader, a real phone or another browser.
