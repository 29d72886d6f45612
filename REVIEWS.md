# Reviews

## 2027-01-08, at b42c9e4

Two small bugs. No vote, tie or boundary was wrong, and no move was lost except as README.md allows. Plots count from 1, as in the page's labels.

### Bugs, worst first

**1. Another tab can throw away the town that I've just started, and my next click builds in a different game.**

- **Input.** In tab A, choose New town and start town 7, but make no move yet. In tab B, open a friend's link to town 3 with two moves, and choose "Play on from here". Go back to A, and click plot 1.
- **Right answer.** A still shows town 7, and builds there. README.md says that no game "disappears unless the player undoes or deletes it, even with two tabs open", and that "each tab stays in its own game, until that's deleted". It does let a game with no moves go when it's left, but A hasn't left town 7, and B never showed it.
- **What it did.** Town 7 was removed from the browser. With no message, A switched to B's copy of town 3, and the click became that game's third move. The new town's number, which is usually a random one, and its commission were gone. The same happens if B is opened at the plain address and then starts a town, or opens one from My towns. In that last case, A's click was saved into an older game.

**2. The page doesn't fit 1280 by 650 when the clerk makes six changes.**

- **Input.** In a window of that size, start town 900, and build on 1 2 8 7 14 15 16 22 24 25 10 17 35 56 23 4.
- **Right answer.** It all fits. TICKET.md says "The page must still fit 1280 by 650", and the archive's ticket asked that of the clerk's minutes.
- **What it did.** The page grew to 665 pixels, and got a scroll bar. The bottom of the clerk's panel was cut off, though the sixth line could just be read. It's rare: 2 of 90,000 moves, in 1,500 games, had six changes.

### For the owner to decide

- **Should a click build on a plot that isn't the one being previewed?** With both mouse and keys, the election can differ from the preview that was on the screen. In town 1, build on 55 90 87 20 10 51 71 56 57. Rest the mouse on 42, and go to 45 with the arrow keys: the preview gives Earthworm a fountain. Click without moving the mouse: it builds on 42, and Earthworm gets a park. Enter does likewise once the mouse has moved to another plot. Each preview is right for its own plot, so I haven't counted this as a bug.

Two gaps that README.md names are as it says, and the owner has accepted both. Two tabs that build in the same instant lost one of the two moves, but kept both at 5 ms apart. The lopsided election in survey.tests has wards of 14, 15, 15, 6 and 13.

### What I tried

All of this was on the built page, in Chromium, and found nothing else.

- **The rules.** The ticket's six cases, and 48 whole games, packed and scattered, under all three editions. After each move, a checker of my own recounted the lodgers, votes, ties, stars, flags, minutes and two towns, and checked that each ward was connected and drawn over its own plots. It compared each preview with its move, each newspaper with its map, and each move looked back at with what it had shown. No move took over 160 ms. I also tried a full ward.
- **Doing things twice.** Double clicks on plots, Start, Delete and "Play on from here", and holding Enter or Ctrl+Z. Odd town numbers, and taps on a phone's screen.
- **Saved games.** Two tabs that build, undo, watch and delete. Storage that's full, blocked or cut short, and a game from an unknown edition. Deleting the only game on the list's last page.
- **Links.** Ones with a stray character, 61 or 100,000 moves, no moves, town 10,000 or a query, and Back and Forward.

### What the proofs permit

In a scratch copy, each of two slips passed the proofs of the files that it concerns. With one, a replay skips a forbidden move (`after`, in ledger.stet, which the claim shares with the code). With the other, every link is refused (`Ledger.replay`, which has no claim). The committed code does neither, and README.md now says that those parts are only tested.
