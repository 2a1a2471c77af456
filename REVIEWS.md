# Reviews

## 2027-01-09, at 94658ac

Two bugs, both with Space, and three things for the owner to decide. No border, score or holding's parish was found to be wrong.

### What was tried

Everything was played on the built site in Chromium, with its own key, mouse and touch events.

- 27 random games, of 126 walks, with 479 takings back, 47 stones, reloads and a second tab, at a desktop's size and a phone's. Three lasted all eight walks. The purse, the fates, each border, each holding's side of it, the scores and the final list matched a separate model.
- Held and doubled keys, keys behind each dialog, a stone dragged off the map, and five small or upright windows.
- Full storage, damaged saves, saves with impossible moves, a save of 2,000 moves, odd addresses, U in two tabs at once, and the browser's Back while being asked about starting again.
- The release before Take back, in a tab beside this one.

### Bugs

**1. Holding Space on the eighth strike also lets the years pass.**

- Input: in parish 6, strike Weeping Thorn, Martlet Oak, Bishop's Ford, Grey Stone, Palmer's Stone, Badger Stone and Badger Elm. Press Grey Elm once. Hold Space for a second and a half, so that the key repeats, and let go.
- Right answer: one strike, and "The walk is done", with Take back on offer. The ticket says that it works after the eighth strike, and one press shouldn't make a second move that can't be undone. Holding Enter on Strike does stop there.
- What it did: it struck Grey Elm, and then showed "1665: 4 of 8 spots remembered". The passing of the years was saved, so nothing from that walk could be taken back. A hold of 1.1 seconds was enough, and one of 0.8 wasn't.

**2. Space doesn't strike after the player has tabbed to the map.**

- Input: in parish 6, strike Weeping Thorn, and press Martlet Oak once. Press Tab until a holding has the focus, as the help says to do for its name. Press Space.
- Right answer: Martlet Oak is struck. README.md says "Space strikes, unless the player has tabbed to a button", and a holding isn't one.
- What it did: nothing was struck in three presses, though Strike was enabled and still said "Space", and B did strike. At 390 by 800 the page scrolled instead. During a stroll, the procession went past landmark after landmark while Space was pressed.

### For the owner to decide

README.md names the first two.

**A. A stone whose strike was taken back can still change the next border.** In parish 6, strike Weeping Thorn, Martlet Oak, Grey Stone, Cuckoo Elm and Grey Elm: all five are remembered, and 31 holdings are in place in 1665. Do the same, but after Grey Stone set a stone at 626,725 and take it back. The stone stays and puts off Cuckoo Elm, which falls from 69% to 62% because Caleb no longer sees it. It's forgotten, 22 holdings are in place, and a stone has been spent. The ticket says that taking back "costs nothing, and changes nobody's luck". This bears on the open question at the top of README.md.

**B. A tab that's still running the release before can replace a game and its best score.** With parish 6 in 1665 and a best of 37, open it in both releases, and press U in the new one. The old tab says that the save couldn't be read, and goes back to 1640. One strike there replaces the save in both tabs, and the best is gone. The old text is kept under `bounds/6/unread/1`, but the page has no way to get it back.

**C. One Space too many on Take back makes a strike.** Strike Weeping Thorn and Martlet Oak, tab to Take back, and press Space three times. The first two take back both strikes, and the third strikes Weeping Thorn again. With U, one more press does nothing, as in the ticket's case 4. That strike can itself be taken back.
