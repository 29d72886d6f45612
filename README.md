# The Wriggling Wards

This is a game about an island town whose five voting wards redraw themselves after every move. You place the households, a fussy clerk evens out the wards, and their elections decide which buildings you get next. One resident in four wants fountains everywhere, and with care they can have them.

It's a page of HTML and SVG, written in Stet. Stet's pages are experimental, and this one has been tried only in Chromium. To start it, run this command, which needs Node 22.15 or later, and open http://127.0.0.1:8080.

    stet run --watch

## How to play

A new player starts in town 1, Much Wriggling, where each ward has two people. You're holding the Fairweathers, who are three people for fountains.

1. Point at the plot in the very middle of the island, which is plot 46, in the ward of Conger. Dashed lines show what the clerk would do, and the poll shows how the wards would then vote.
2. Click to build there. That gives Conger five people, so the clerk says "A small correction." His minutes read "Conger (5) gives 2 people to Bootlace (2)."
3. Look at the poll. The two who were moved to Bootlace wanted parks, so fountains now lead in Conger, where parks did before.

With a finger, tap once to try a plot and again to build. The arrow keys and Enter work too. Any move can be undone, and there's no redo.

- Each turn, you place a household of one to four people, who want parks, markets or fountains. The same town number always brings the same households.
- Every ten turns, each ward votes for a building, which you place in that ward, or anywhere if the ward is full. A building is a move but not a turn, and the clerk looks at the map after every move. A game has four elections.
- A tie is settled at the ward's hall. Of the ward's households that want one of the tied buildings, the nearest chooses, whatever its size. Distance is the fewest steps from plot to plot, across any ward's land, built on or not. Among equally near households, the one on the lowest-numbered plot chooses.
- A household next door to its wish is pleased, and takes in one lodger, who votes the same way.
- Your commission has three goals, worth a rosette each, and New town offers three commissions. A goal that's met is only "On course" until the town is finished.
- A side panel compares two towns. "The town they got" has the elections' winners, or before the first, those of a vote today. "The town they wanted" shares out as many buildings in proportion to the wishes of today's residents.

The timeline goes back to any move, My towns lists your saved games, and "Copy link" gives an address to send to a friend.

## What is proved

A proof covers every game, unless the code panics, which means that it stops with an error. Each rule names the file that has its claims. Here and in the next section, **a rule in bold must always hold,** whatever else changes.

### The clerk

- **Every house is in exactly one ward.** The map has no way to give a plot two wards, or none (wards.stet).
- **Every ward stays connected.** It keeps its hall, and each of its plots can be walked to from there without leaving it. This is checked on every change, and a map that fails isn't adopted. The check is proved to pass just the maps that are connected (wards.stet).
- **The clerk moves a boundary only to improve the balance.** Each change lowers the sum of the squares of the wards' populations. None makes the largest ward larger or the smallest smaller, and a handover between two wards narrows their gap. He checks each change before he adopts it. It's proved that his checks are enough, and that he always finishes (clerk.stet).
- **He doesn't look at preferences.** The new boundaries depend only on the old ones, and on how many people live on each plot, lodgers included (town.stet, game.stet).
- He doesn't stop while he could narrow the gap between two wards, and keep both connected, by moving a house on their border, with or without other land (borders.stet). No limit on the gap is proved.
- His minutes list his changes in order, from the map before the move to the map after it, with the right land, wards and numbers of people (clerk.stet, game.stet).

### Moves and elections

- The tile in hand can go on any vacant plot that the rules above allow. A move fills that plot alone and uses up that tile alone, and a refused move changes nothing (game.stet).
- There's always somewhere to put the tile in hand. A game ends only after forty turns, with as many of each building standing as were won (game.stet).
- A house holds its family, and a lodger just when it's pleased. Nobody lives anywhere else (town.stet).
- **Votes add up to the number of residents,** in each ward and in the whole town. A ward's votes for a wish are the people who live in it and have that wish (election.stet).
- There's one election for each ten turns, on the map that the clerk has just drawn, and its five winners are the next five tiles (game.stet).
- **A wish with more votes than either of the others wins its ward, and a tie goes to one of the tied wishes.** It's settled by the game's own rule for ties, and no household chooses unless there's a tie (election.stet).
- **The winners in the preview of a tenth household are the winners that the election then gives,** and the votes are the same too (aim.stet).
- The newspaper's row for the whole town names a winner just when one wish has more votes than each of the others, in older games too (gazette.stet).
- The two towns are made up as described above. No share of "The town they wanted" is off by a whole building, and moving one between wishes would come no closer (comparison.stet).

### Saved games

These rules are proved as far as each says. The rest of them is in the next section.

- **A move that's looked back at, copied or opened by link shows exactly the town that playing those moves gave.** It's proved that the town comes of replaying them in order, with the clerk and the rule for ties that the game was begun with. A copy has the same town, commission and rules, and just the moves up to the chosen one (ledger.stet). If a game can be replayed, its link gives it back whole, and no link gives a game that can't be (link.stet).
- **Looking back, watching and opening links never change a saved game.** It's proved that they never write to the browser's storage, and nor does leaving a link or catching up with another tab. One function does all the writing, and Delete waits for a yes (timeline.stet, sharing.stet, session.stet, own_game.stet, app.stet).
- **No game loses a move or disappears unless the player undoes or deletes it, even with two tabs open.** It's proved that building adds one move, and that Undo takes off the last. Those, and starting, opening and deleting, spare every other game that has a move or is unreadable, and whatever they change is marked for saving. If another tab saves a game that has unsaved changes here, both versions are kept (archive.stet).
- **Nothing that's done in one tab takes another tab out of its game, except deleting that game, and then that tab says so.** It's proved that a tab stays in its game as it takes in that another was saved or removed. If its own was only left, it keeps the town, commission and rules (archive.stet).

## What is only tested

- The proofs take as given which plots are neighbors, and how many steps apart two are. The tests try every pair.
- Nothing panics when the tests start all 9,999 towns, and play some hundreds of whole games.
- Tests cover who arrives, the line of tiles to come, the goals and the rosettes. Each commission's three rosettes can be won in one game of town 1. Under the old rule for ties, a trial search won all three in 84 of 90 commissions, in 30 towns, and two in the rest.
- Tests cover the houses that the clerk reaches across empty land, which improvement he picks, how much empty land goes with it, when he redraws, and [how close the wards end up](#how-close-to-equal).
- **While a preview is showing, no tile is built on any other plot.** A click, Enter or Space on another open plot only tries it, and the next one builds. The tests mix mouse, keys and finger at random.
- **At 1280 by 650, the page never needs scrolling. Long minutes scroll within the clerk's panel, by mouse, finger or keys, and a scroll bar or an arrow shows that there's more.** The tests try the wordiest moves of 300 packed games. The scroll bar and the arrow were only looked at.
- No proof says what the page shows. Tests read back the poll, the flags, the stars, the labels and tooltips, the newspaper, the two towns and the final report. They count the houses on the map at each election of a whole game, and compare each move, looked back at, with what it showed when it was played. What's shown if the browser won't copy a link was only tried by hand.
- Looking back, saved games and links all rest on the replay's steps. Tests check that each makes its move as it was first played, that a game can be replayed just when all its moves are allowed, and that a saved game or a link leads to the same town in a later version of the page.
- Tests cover reading and writing the browser's storage, and that the page shows, copies, builds in, undoes and deletes the right game.
- Noticing another tab's changes, finding out whether a game was left or deleted, and telling the player are tested with three tabs that act at random while two of them sleep.
- The finer rules below are only tested, wherever they go beyond the last section.

## The finer rules

### What the page shows

- While the poll or a preview is tied, the house that would choose has a star on the map.
- The newspaper names the household that settled each tie. It underlines each ward's winner, and the whole town's if there is one.
- A house's label gives the town as it stands. If a preview would build the starred house or move it to another ward, the label goes on to say so, and still ends with "settles the tie".
- A tooltip whose text changes closes, and opens again with the new text.

### Looking back, and links

- Watch runs forward from the move that's showing, or from the start if that's the latest. Moving the timeline by hand pauses it. Each newspaper's "See the map" goes to its election.
- At an earlier move or in a shared town, nothing can be built, tried or undone. "Play on from here" makes a new game of the moves up to the one shown.
- A link holds the whole game, whichever move is showing, and opens as "A shared town". A link that's cut short is refused.

### My towns

- The list has every game that's saved in the browser, the most recently changed first. Any can be opened, and any but the open one deleted.
- A game that's left is kept, unless it has no moves. A new player's first town is listed from its first move.
- An unreadable game is listed as such until it's deleted. If the game that was last opened can't be read or replayed, the player is told, and gets a new town beside it.
- The only limit is the browser's room, which is about 5 MB, or thousands of games. If the browser won't save, the page says so, keeps the moves in the tab, and saves them with the next change that finds room.
- A browser that crashes may lose its last minute of moves.

### Several tabs

- A reload shows the game that was last opened in any tab.
- A tab that has fallen behind catches up, in place of building, undoing or deleting in a game that has changed. A browser has no lock, so two tabs that change one game within a few milliseconds could lose a move.
- An empty town that one tab leaves is no longer saved. Another tab that's showing it still lists it, and saves it again with its first move.
- A tab whose game is deleted goes to the most recently changed one, and its message stays until it's dismissed. In a shared town, the message waits for "Back to my town".
- The browser notes whether each of the last 100 games to go was left or deleted. A note can be missing after a very long sleep, in a full browser, or if an earlier page removed the game. Then a tab takes a town that it knew as empty to have been left, and any other to have been deleted.

### Older games

- In a game that was begun before ties were settled at the hall, a tie goes to parks and then to markets. No house has a star there, and the poll's note and "How to play" say which rule applies.
- In a game that was begun before the clerk could redraw, he keeps to handovers, and the wards can end up far from equal.
- "Play it again" begins a new game, so it has today's clerk and today's rule for ties.
- A tab that's still running an earlier page takes a newer game for unreadable, and leaves it as it is unless the player deletes it there.

### How close to equal?

The clerk's usual change is a *handover* between two wards that touch. For each house that the smaller could reach across the larger's empty land, he tries one shortest way, and whatever that cuts off goes with it. So he never misses a house that would be worth fetching by every one of its shortest ways. survey.tests checks that with a search of its own, after every move of scattered, huddled and packed games.

A ward can be walled off by its neighbors' long tails, so that any way out would cut off too many people. So if the wards are still more than five people apart, which is one full house, he tries a *redrawing*. He takes each of those ways on a draft, between any two wards, and evens the draft out. He adopts the best draft as one change, if it beats the map.

That keeps the wards within five people at every election of the tests' 281 games. He falls short in two ways, and survey.tests has examples of both. Now and then no draft frees a ward, as in one election with 6 people against 15. He can also miss a house that needs a detour, or another of its shortest ways.

Under the old rule for ties, a trial of one game in each town kept within five at all but one of 39,996 elections. He missed a house at one of those elections in 250, and never with a gap over five. A search for lopsided towns, also under the old rule, reached a gap of 12 at some point in a game.

The owner has settled that a gap of five is close enough, that a rare wider one is acceptable, and that not every town need allow three rosettes.

## The code

    stet prove --thorough && stet test --thorough --scripts
    stet release        # writes the site to site/dist

| In site/src | What it holds |
|-|-|
| rules/ | The game and the archive of games, with no vars or views. survey.stet proposes boundaries, and clerk.stet decides. |
| rules/lemmas/ | Parts of the proofs, which never run. |
| drawing/ | The geometry of the island, and of the wards' moving outlines. |
| session.stet | The game that's showing, and what the player can do with it. |
| own_game.stet | Which game this tab is in, and what other tabs have done to it. |
| shelf.stet, removals.stet | The browser's copy of the archive, and its notes of why games went. |
| timeline.stet, sharing.stet, aim.stet | The move that's showing, links, and the preview with its poll. |
| dialogs.stet, keyboard.stet | The dialog that's open, and what the keys do. |
| words.stet, remarks.stet, news.stet | What the page, the clerk and the newspaper say. |
| views/ | Each part of the page, with its styles. |

A file's tests are beside it. Those of two or more tabs are in tabs.tests, and those of the page's layout are in app.tests. They share helpers.tests, whose games have today's rules unless a test names an edition. The code and the tests count plots from 0, and the page's labels count from 1.

A game is saved as its list of moves, which is replayed. So a change to the arrivals, the clerk or the count would change saved games and links, which ledger.tests watches for. Such a change has to be a new edition of the rules (editions.stet). Saved games give their edition as "powers", where "full" is the one that the code calls `cheapest_ties`.

Each game has a key of its own in the browser. A new player's first town is under "game", as is a game from before the archive. "game.open" names the game for a reload, and "game.removed" has the notes. A finished game's rosettes are saved with it, under a checksum, so that My towns needn't replay anything. A change to the goals would have to change that checksum too (entry.stet).

The page uses Stet's look, icons, dialogs, toasts, tooltips and shortcuts, and extra/data_table for the election returns and My towns. Stet's tooltips don't follow a text that changes, so such a text goes through views/tips.stet. It leaves out extra/undo, since dropping the last saved move is enough, and still works after a reload. The poll is a bar chart, so it doesn't use extra/data_table. The timeline is the browser's own slider, since it has one thumb. The archive doesn't use `storage.records`, which can't check a record's newest version as it saves.
