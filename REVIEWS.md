# Reviews

## 2027-01-08, at b42c9e4

Two small bugs. No vote, tie or boundary was wrong, and no move was lost except as README.md allows. Plots count from 1, as in the page's labels.

### Bugs, worst first

**1. Another tab can throw away the town that I've just started, and my next click builds in a different game.**

- **Input.** In tab A, choose New town and start town 7, but make no move yet. In tab B, open a friend's link to town 3 with two moves, and choose "Play on from here". Go back to A, and click plot 1.
- **Right answer.** A still shows town 7, and builds there. README.md says that no game "disappears unless the player undoes or deletes it, even with two tabs open", and that "each tab stays in its own game, until that's deleted". It does let a game with no moves go when it's left, but A hasn't left town 7, and B never showed it.
- **What it did.** Town 7 was removed from the browser. With no message, A switched to B's copy of town 3, and the click became that game's third move. The new town's number, which is usually a random one, and its commission were gone. The same happens if B is opened at the plain address and then starts a town, or opens one from My towns. In that last case, A's click was saved into an older game.

**2. The page doesn't fit 1280 by 650 when the clerk makes six changes.**

- **Input.** In a window of that size, start town 900, and build on 1 2 8 7 14 15 16 22 24 25 10 17 35 56 23 4.
- **Right answer.** It all fits. TICKET.md says "The page must still fit 1280 by 650", and the archive's ticket asked that of the clerk's minutes.
- **What it did.** The page grew to 665 pixels, and got a scroll bar. The bottom of the clerk's panel was cut off, though the sixth line could just be read. It's rare: 2 of 90,000 moves, in 1,500 games, had six changes.

### For the owner to decide

- **Should a click build on a plot that isn't the one being previewed?** With both mouse and keys, the election can differ from the preview that was on the screen. In town 1, build on 55 90 87 20 10 51 71 56 57. Rest the mouse on 42, and go to 45 with the arrow keys: the preview gives Earthworm a fountain. Click without moving the mouse: it builds on 42, and Earthworm gets a park. Enter does likewise once the mouse has moved to another plot. Each preview is right for its own plot, so I haven't counted this as a bug.

Two gaps that README.md names are as it says, and the owner has accepted both. Two tabs that build in the same instant lost one of the two moves, but kept both at 5 ms apart. The lopsided election in survey.tests has wards of 14, 15, 15, 6 and 13.

### What I tried

All of this was on the built page, in Chromium, and found nothing else.

- **The rules.** The ticket's six cases, and 48 whole games, packed and scattered, under all three editions. After each move, a checker of my own recounted the lodgers, votes, ties, stars, flags, minutes and two towns, and checked that each ward was connected and drawn over its own plots. It compared each preview with its move, each newspaper with its map, and each move looked back at with what it had shown. No move took over 160 ms. I also tried a full ward.
- **Doing things twice.** Double clicks on plots, Start, Delete and "Play on from here", and holding Enter or Ctrl+Z. Odd town numbers, and taps on a phone's screen.
- **Saved games.** Two tabs that build, undo, watch and delete. Storage that's full, blocked or cut short, and a game from an unknown edition. Deleting the only game on the list's last page.
- **Links.** Ones with a stray character, 61 or 100,000 moves, no moves, town 10,000 or a query, and Back and Forward.

### What the proofs permit

In a scratch copy, each of two slips passed the proofs of the files that it concerns. With one, a replay skips a forbidden move (`after`, in ledger.stet, which the claim shares with the code). With the other, every link is refused (`Ledger.replay`, which has no claim). The committed code does neither, and README.md now says that those parts are only tested.

## 2027-01-08, a second review, at fce514d

The code is as it was for the review above, so its two bugs are still open. This one looked elsewhere, and found two small ones in what the page shows. No move was lost, and no goal or rosette was wrong.

### Bugs, worst first

**3. During Watch, a house's tooltip goes on giving an old ward, and says that it settles a tie when it doesn't.**

- **Input.** In town 1, build on 55 45 36 82 56 47. Press Watch, and at once rest the mouse on plot 43. Leave it there until the page says "Today: move 6 of 6".
- **Right answer.** The tooltip reads "The Novaks, 2 people for markets, in Adder", or goes away. README.md says that "a house's label gives the town as it stands". The clerk has just moved that house to Adder, where the Dunwoodys have the star, and Earthworm isn't tied.
- **What it did.** It still read "The Novaks, 2 people for markets, in Earthworm, settles the tie", as at move 2, and stayed so after Watch had ended. A tooltip likewise misses a lodger or a star that comes while it's open. The map, the poll and the label that a screen reader gets were right.

**4. The page can overflow 1280 by 650 with only three or four changes.** This widens bug 2, which needed six.

- **Input.** In a window of that size, start town 6041, and build on 68 67 66 57 58 75 74 77 76 59 18 48 84 82 45 56 83. Or start town 6, build on 1 4 2 5 8 7 9 10 6 13, and close the newspaper.
- **Right answer.** It all fits, as TICKET.md says.
- **What it did.** Both got a scroll bar. Town 6041 has three changes, two of them redrawings, and was 665 pixels high, with the bottom of the clerk's panel cut off. Town 6 has four changes while the tile in hand says "The ward is full, so build it anywhere", and was 652. The page overflowed in 4 of 210 games, and only one of those had six changes.

### For the owner to decide

- **Should the newspaper mark parks as the whole town's winner when the town is tied?** In town 1, build on 40 27 80 37 69 72 24 75 70 64 25 49 89 63 54 53 76 12 44 61 57 29 58 62 71. The second election's "Whole town" row has 26, 26 and 14. Only the parks' 26 is underlined, as a winner's is, and nothing says why. That's the old rule for ties, in a new game. The row decides nothing, and the ticket speaks only of wards, so I haven't counted it as a bug.

### What I tried

All of this was on the released page, in Chromium, and found nothing else.

- **The other panels.** 210 whole games, scattered, huddled and packed, under all three commissions. At each move, a checker of my own compared the tile in hand, the line of tiles, the open plots, the calendar and the goals with the map and the newspapers. It checked My towns' rosettes at the end.
- **Games from earlier pages.** I built dae1dc3, a775364 and 6e854e9, and played five games in each. Today's page showed the same houses, wards, poll, minutes and two towns at every move. A tab of 6e854e9 and a tab of today's took turns in one game, and lost nothing.
- **Three tabs at random.** 1,900 clicks, taps, keys, links and reloads, with one tab a phone. After each, no saved game had changed but by the move, Undo or Delete that was asked for. Also a frozen tab, one brought back by Back, and a Delete that was answered after another tab had moved.
- **Stray input.** Ctrl+Z inside dialogs and the town's number, and Ctrl+Shift+Z. Double clicks on Open, Cancel, "See the map", "Play it again" and "Back to town". Undo, the timeline or another game between a finger's two taps. Opening a game or a link during Watch, and jerking the timeline about while the wards wriggle.
- **Other settings.** Thirteen windows from 320 to 3,440 pixels wide, dark mode and reduced motion. "Copy link" over plain HTTP, and with the clipboard refused.
- **A full browser.** With 15,983 finished games, the page loaded in 1.7 s, and a move or My towns took about half a second at most. It warned when it couldn't save, and the warning went once a game was deleted.
