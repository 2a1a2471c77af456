# Reviews

## 2027-01-09, at 94658ac

Two bugs, both with Space, and three things for the owner to decide. No border, score or holding's parish was found to be wrong.

### What was tried

Everything was played on the built site in Chromium, with its own key, mouse and touch events.

- 27 random games, of 126 walks, with 479 takings back, 47 stones, reloads and a second tab, at a desktop's size and a phone's. Three lasted all eight walks. The purse, the fates, each border, each holding's side of it, the scores and the final list matched a separate model.
- Held and doubled keys, keys behind each dialog, a stone dragged off the map, and five small or upright windows.
- Full storage, damaged saves, saves with impossible moves, a save of 2,000 moves, odd addresses, U in two tabs at once, and the browser's Back while being asked about starting again.
- The release before Take back, in a tab beside this one.

### Bugs

**1. Holding Space on the eighth strike also lets the years pass.**

- Input: in parish 6, strike Weeping Thorn, Martlet Oak, Bishop's Ford, Grey Stone, Palmer's Stone, Badger Stone and Badger Elm. Press Grey Elm once. Hold Space for a second and a half, so that the key repeats, and let go.
- Right answer: one strike, and "The walk is done", with Take back on offer. The ticket says that it works after the eighth strike, and one press shouldn't make a second move that can't be undone. Holding Enter on Strike does stop there.
- What it did: it struck Grey Elm, and then showed "1665: 4 of 8 spots remembered". The passing of the years was saved, so nothing from that walk could be taken back. A hold of 1.1 seconds was enough, and one of 0.8 wasn't.

**2. Space doesn't strike after the player has tabbed to the map.**

- Input: in parish 6, strike Weeping Thorn, and press Martlet Oak once. Press Tab until a holding has the focus, as the help says to do for its name. Press Space.
- Right answer: Martlet Oak is struck. README.md says "Space strikes, unless the player has tabbed to a button", and a holding isn't one.
- What it did: nothing was struck in three presses, though Strike was enabled and still said "Space", and B did strike. At 390 by 800 the page scrolled instead. During a stroll, the procession went past landmark after landmark while Space was pressed.

### For the owner to decide

README.md names the first two.

**A. A stone whose strike was taken back can still change the next border.** In parish 6, strike Weeping Thorn, Martlet Oak, Grey Stone, Cuckoo Elm and Grey Elm: all five are remembered, and 31 holdings are in place in 1665. Do the same, but after Grey Stone set a stone at 626,725 and take it back. The stone stays and puts off Cuckoo Elm, which falls from 69% to 62% because Caleb no longer sees it. It's forgotten, 22 holdings are in place, and a stone has been spent. The ticket says that taking back "costs nothing, and changes nobody's luck". This bears on the open question at the top of README.md.

**B. A tab that's still running the release before can replace a game and its best score.** With parish 6 in 1665 and a best of 37, open it in both releases, and press U in the new one. The old tab says that the save couldn't be read, and goes back to 1640. One strike there replaces the save in both tabs, and the best is gone. The old text is kept under `bounds/6/unread/1`, but the page has no way to get it back.

**C. One Space too many on Take back makes a strike.** Strike Weeping Thorn and Martlet Oak, tab to Take back, and press Space three times. The first two take back both strikes, and the third strikes Weeping Thorn again. With U, one more press does nothing, as in the ticket's case 4. That strike can itself be taken back.

## 2027-01-09, a second look, at 0237249

Four more bugs, and three things for the owner to decide. None loses a game, or changes a border or a score. The program hasn't changed since the review above, so its findings stand.

### What was tried

The review above checked the rules and the saves, so this one looked at what the page tells the player. It used the built site in Chromium, at 1280 by 800 unless it says otherwise.

- The forecast under the pencilled line, the tithe map with its zoom, its replay and its sorted list, and the names that appear under the pointer or a finger.
- Doubled keys between one screen and the next, and double clicks and taps through dialogs. In 15 window sizes, no double click could answer the question about starting again.
- Phones on their sides, dark mode, forced colours, Caps Lock, storage that's blocked or cleared, leaving the page and coming back, and 1,000 saved parishes, with which a strike took 0.2 seconds.
- Natively, all 999,999 parishes were made, and each has its 40 holdings. 6,000 random games, of 41,561 walks, ran without a panic.

### Bugs

**1. The forecast promises holdings that can no longer be kept.**

- Input: in parish 6, strike Grey Stone, Palmer's Stone, Badger Elm, Grey Elm and Tinker's Elm, which is the last stop.
- Right answer: "If the pencilled line holds, 33 of 40", with warning marks on seven holdings. That's what the line through those five gives, and no landmark is left to strike. The page says so itself once Next is pressed.
- What it did: after each of the five strikes it said "If the pencilled line holds, 40 of 40 will be in their old parishes", and marked nothing. It's fair to suppose that the border ahead will be kept, but it also counts on the border before the first strike, which can't be struck any more.
- The last strike has the same fault. Strike the first seven stops, and go to Lover's Elm. With one strike left, it says 40 of 40. Strike it, and the figure is 17 of 40.

**2. The year on the tithe map hides holdings that changed parishes.**

- Input: in parish 3, which is on everyone's list, strike Raven Stone. Set a stone at 440,34 with buns, and strike Maiden Elm with buns, Hermit's Oak, Beggar's Elm and Gospel Stone. Let the years pass, and strike nothing in 1665. On the final map, show 1665.
- Right answer: Weaver's Cot can be seen, with its number 5. The list says that it "left 1665, back 1690", and SPEC.md says that the final map shows which cottages changed parishes.
- What it did: the box with the year covers the number, and all but the foot of the cottage, even at full zoom. Half of the stone is covered too.
- It needs no stone. In parish 304, strike nothing: Mount Folly is number 4 in the list, and no 4 can be seen on the map. About one parish in eight has a holding whose middle is under the box, though it's nearly always a neighbour's, which seldom moves.

**3. A holding's label goes on naming the wrong parish after "Watch 200 years".**

- Input: in parish 6, strike Weeping Thorn, Martlet Oak, Grey Stone, Cuckoo Elm and Grey Elm. Let the years pass, and strike nothing in 1665. On the final map, press "Watch 200 years", and within a second rest the pointer on Cold Harbour, the cottage at about 554,630. Wait for 1840.
- Right answer: "Cold Harbour, a cottage in Hartworth". A cottage is in exactly one parish in each generation.
- What it did: the label still said "Cold Harbour, a cottage in King's Yarnbury", on the map of 1840, when that parish had been gone since 1690. It does the same in a game of eight walks, and moving the pointer within the holding doesn't mend it.

**4. A doubled Space on "Set out" spends a strike.**

- Input: open parish 6, and press Space twice, 0.1 to 0.4 seconds apart.
- Right answer: the procession sets out with 8 strikes, as it does after a double click or a doubled Enter. README.md says that "a late or doubled press on a button makes no move with the one that replaces it".
- What it did: it struck Weeping Thorn, before the procession had come to it, and saved that. The strike can be taken back.

### For the owner to decide

**D. A reckoning is easily skipped, and can't be seen again.** A doubled Space or Enter on "Let 25 years pass" also presses "Gather the children". A reload skips it too. Nothing else says which spots were lost and why. A double click is kept from doing this.

**E. A finger can't find out a holding's name.** At 390 by 800 with touch emulation, neither a tap nor a long press on a cottage showed it. The help offers only pointing and Tab, yet the reckoning lists holdings by name alone. With a mouse, pointing at the very middle of a well, between its roof and its wall, shows nothing either.

**F. A landmark's label can take the press that's meant for the next one.** In parish 6, rest the pointer on Bishop's Ford, and then move straight down to Lover's Elm. The ford's label stays over the elm, and the first press only closes it. So two presses go to the elm, and don't strike it. The same happens from Lover's Elm to Grey Stone, and from Piper's Stone to Cuckoo Elm.
