# The Wriggling Wards

A game about an island town whose five voting wards redraw themselves after every move. You place the households, a fussy clerk evens out the wards, and their elections decide which buildings you get next. One resident in four wants fountains everywhere, and with care they can have them.

It's a page of HTML and SVG, written in Stet. Stet's pages are experimental, and this one has been tried only in Chromium.

    stet run --watch    # serves it at http://127.0.0.1:8080, and needs Node 22.15 or later
    stet prove --thorough && stet test --thorough --scripts
    stet release        # writes the site to site/dist

## How to play

- **Each turn, place a household** of one to four people, who want parks, markets or fountains. Point at a plot to see what the clerk would do and how the wards would then vote, and click to build. With a finger, tap once to try and again to build. The arrow keys and Enter work too. While one plot's preview is showing, a click, Enter or Space on another open plot only tries that plot, and the next one builds.
- **Every ten turns, each ward votes** for a building, which you place in that ward. A game has four elections.
- **A tie is settled at the hall.** Of the ward's households that want one of the tied buildings, the one nearest its hall chooses, whatever its size. Distance is the fewest steps from plot to plot, across any ward's land, built on or not. Among equally near households, the lowest-numbered plot chooses. While the poll or a preview is tied, that house has a star on the map, and the newspaper names the household that chose.
- **A household next door to its wish is pleased,** and takes in one lodger, who votes the same way.
- **Your commission** has three goals, worth a rosette each. New town offers three commissions, and the same town number always brings the same households.

Any move can be undone, and there's no redo. A goal that's met is only "On course" until the town is finished.

These must always hold:

- A wish with more votes than either of the others wins its ward, and a tie goes to one of the tied wishes.
- The winners in the preview of a tenth household are the winners that the election then gives.
- While a preview is showing, no tile is built on any other plot.
- At 1280 by 650, the page never needs scrolling. Long minutes scroll within the clerk's panel, by mouse, finger or keys, and a scroll bar or an arrow shows that there's more.

### The archive

- **Looking back.** A move is one tile placed. The timeline goes to any move, and Watch runs forward from there. At an earlier move nothing can be built, tried or undone. Each newspaper's "See the map" goes to its election, and "Play on from here" makes a new game of the moves up to the one shown.
- **My towns** lists every game that's saved in the browser, the most recently changed first. A game that's left is kept, unless it has no moves. Any can be opened, and any but the open one deleted. An unreadable game is listed as such until it's deleted. The page says so if the browser won't save, and a browser that crashes may lose its last minute of moves.
- **Links.** "Copy link" gives an address that holds the whole game. It opens as "A shared town", which can be looked through or copied, and changes nothing that's saved.

These must always hold:

- A move that's looked back at, copied or opened by link shows exactly the town that playing those moves gave. So a game keeps the clerk and the rule for ties that it was begun with.
- Looking back, watching and opening links never change a saved game.
- No game loses a move or disappears unless the player undoes or deletes it, even with two tabs open.
- Nothing that's done in one tab takes another tab out of its game, except deleting that game, and then that tab says so.

### Where the brief was silent

- Only households count as turns. The five buildings go up between turns, and the clerk looks at the map after each.
- In a game that was begun before ties were settled at the hall, a tie goes to parks and then to markets, to the end of the game. So it does in that game's links and copies. No house has a star there, and the poll's note and "How to play" say which rule applies.
- The newspaper underlines each ward's winner. For the whole town, it underlines nothing if two or three wishes share the most votes, in older games too.
- A ward that has no vacant plot may have its building anywhere.
- "The town they wanted" shares out as many buildings as have been won, in proportion to today's residents.
- A house's label gives the town as it stands. If a preview would build the starred house or move it to another ward, the label goes on to say so, and still ends with "settles the tie". A tooltip whose text changes closes, and opens again with the new text.
- Moving the timeline by hand pauses Watch. A link holds the whole game, whichever move is showing.
- "Play it again" begins a new game, so it has today's clerk and today's rule for ties.
- A reload shows the game that was last opened in any tab. A tab that has fallen behind catches up, in place of building, undoing or deleting in a game that has changed.
- An empty town that one tab leaves is no longer saved. Another tab that's showing it keeps it and lists it, and saves it again with its first move.
- A tab whose game is deleted goes to the most recently changed one, and its message stays until it's dismissed. In a shared town, the message waits for "Back to my town".
- The archive has no limit but the browser's room, which is about 5 MB, or thousands of games. A new player's first town is listed from its first move.
- Moves that the browser won't save are kept in the tab, and saved with the next change that finds room. If another tab has changed that game meanwhile, both versions are kept.

## The rules that it keeps

These are proved, unless the code panics, which means that it stops with an error. The files are in site/src/rules.

| Rule | What's proved |
|-|-|
| Every house is in exactly one ward. | The map holds one ward for each plot, and has no way to give a plot two, or none (wards.stet). |
| Every ward stays connected. | Each ward keeps its hall, and each of its plots can be walked to from there without leaving the ward. This is checked on every change, and a map that fails isn't adopted. The check is proved to pass every map whose wards are connected, and no other (wards.stet). |
| The clerk moves a boundary only to improve the balance. | Each change brings the wards closer to equal, as measured by the sum of the squares of their populations. None makes the largest ward larger or the smallest smaller, and a handover between two wards narrows the gap between them. He checks every change before he adopts it. It's proved that his checks are enough, and that he always finishes (clerk.stet). |
| He never misses a house on a border. | He doesn't stop while he could narrow the gap between two wards, and keep both connected, by moving a house on their border, with or without other land (borders.stet). No limit on the gap is proved: see below. |
| He doesn't look at preferences. | The new boundaries depend only on the old ones, and on how many people live on each plot, lodgers included (town.stet, game.stet). |
| His minutes are true. | The minutes list his changes in order, from the map before the move to the map after it. Each has the right land, wards and numbers of people (clerk.stet, game.stet). |
| A pleased household has one lodger. | A house holds its family, and one more just when its wish is next door. Nobody lives anywhere else (town.stet). |
| Votes add up to the number of residents. | A ward's votes for a wish are the people who live in it and have that wish. So they add up in each ward and in the whole town, wherever the boundaries run (election.stet). |
| Every ten turns, the wards choose the next buildings. | There's one election for each ten turns, on the map that the clerk has just drawn. No wish has more votes than a ward's winner, and the five winners are the next five tiles (election.stet, game.stet). |
| A tie is settled at the hall. | Of the ward's households that want a tied building, the one nearest the hall gets its wish. Among equally near ones, it's the one on the lowest-numbered plot. No household chooses unless there's a tie, and in an older game parks win it, and then markets (election.stet). Measuring the distance is only tested. |
| A tied town has no winner. | The newspaper's row for the whole town names a winner just when that wish has more votes than each of the others (gazette.stet, in site/src/views). Underlining it is only tested. |
| A preview calls the election. | If a tenth household is built on the plot that was previewed, the election has the preview's votes and winners, and those are the next buildings (aim.stet, in site/src). That the page builds on no other plot is only tested, with random mixes of mouse, keys and finger. |
| A move places one tile. | The tile in hand can go on any vacant plot, except that a building must go in its own ward unless that's full. A move fills that plot alone, and uses up that tile alone. A refused move changes nothing (game.stet). |
| A game can always be finished. | There's always somewhere to put the tile in hand. It ends only after forty turns, with as many of each building standing as were won (game.stet). |
| The two towns can be fairly compared. | "The town they got" has the elections' winners, or before the first, those of a vote today. "The town they wanted" shares out as many buildings by the wishes of today's residents. No share is off by a whole building, and moving one between wishes would come no closer (comparison.stet). |
| Any move shows the town that it gave. | The town for each move comes of replaying the moves up to it, in order, with the game's own clerk and rule for ties. A copy has the same town, commission, clerk and rule for ties, and just the moves up to the chosen one (ledger.stet). The replay's steps are only tested: see below. |
| A link holds its game. | If a game can be replayed, its link gives back the same town, commission, moves, clerk and rule for ties. No link gives a game that can't be replayed (link.stet). |
| Using one game loses no moves from another. | Building adds one move to a game, and Undo takes off its last. Building, undoing, starting, opening and deleting spare every other game that has a move or is unreadable, and whatever they change is marked for saving. If another tab saves a game that has unsaved changes here, both versions are kept (archive.stet). |
| Another tab doesn't take my town. | When a tab takes in that another game was saved or removed, it stays in its own. If its own was only left, it keeps the town, commission, clerk and rule for ties (archive.stet). Finding out whether a game was left or deleted, and telling the player, are only tested. |
| Looking changes nothing that's saved. | Going to a move, watching, arriving by a link, leaving one and catching up with another tab never write to the browser's storage. One function does all the writing, and Delete waits for a yes (timeline.stet, sharing.stet, session.stet, shelf.stet and app.stet, in site/src). |

These are only tested:

- Which plots are neighbors, and how many steps apart two are, which the proofs take as given. The tests try every pair.
- That each step of a replay makes its move as it was first played, and that a game can be replayed just when all its moves are allowed. Looking back, saved games and links all rest on this.
- That a saved game or a link leads to the same town in a later version of the page.
- That nothing panics. The tests start all 9,999 towns, and play some hundreds of whole games.
- The houses that the clerk reaches across empty land, which improvement he picks, how much empty land goes with it, when he redraws, and how close the wards end up.
- Who arrives, the line of tiles to come, and the goals.
- Reading and writing the browser's storage, noticing another tab's changes, and the order and rosettes in My towns. A browser has no lock, so two tabs that change one game within a few milliseconds could lose a move.
- That the page shows and copies the chosen move, and builds in, undoes or deletes the right game. That building and Undo are off at an earlier move and in a shared town, and that a link that's cut short is refused.
- That a tab stays in its game, or says that it was deleted, as three tabs act at random and two of them sleep.
- That the page fits 1280 by 650, at the wordiest moves of 300 packed games, and that long minutes can be scrolled to their end. The scroll bar and the arrow were only looked at.
- That an open tooltip agrees with its house or tile, through Watch, previews and another tab's moves.
- That each commission's three rosettes can be won in one game. The tests show it for town 1 alone. Under the old rule for ties, a trial search won all three in 84 of 90 commissions, in 30 towns, and two in the rest.
- Everything that the page shows. Page tests read back the poll, the flags, the stars and their labels, the newspaper, the two towns and the final report, count the houses on the map at each election of a whole game, and compare each of its moves, looked back at, with what it showed when it was played. What's shown if the browser won't copy a link was only tried by hand.

### How close to equal?

The clerk's usual change is a **handover** between two wards that touch. For each house that the smaller could reach across the larger's empty land, he tries one shortest way, and whatever that cuts off goes with it. So he never misses a house that would be worth fetching by every one of its shortest ways. That's proved for a house on the border. For the rest, survey.tests checks it with a search of its own, after every move of scattered, huddled and packed games.

A ward can be walled off by its neighbors' long tails, so that any way out would cut off too many people. So if the wards are still more than five people apart, which is one full house, he tries a **redrawing**. He takes each of those ways on a draft, between any two wards, and evens the draft out. He adopts the best draft as one change, if it beats the map.

That keeps the wards within five people at every election of the tests' 281 games. In a trial of one game in each town, under the old rule for ties, it did at all but one of 39,996 elections. He falls short in two ways, and survey.tests has examples of both:

- **Now and then, no draft frees a ward.** Searches for lopsided towns got an election with 6 against 15, and a gap of 12 at some point in a game.
- **He can miss a house that needs a detour,** or another of its shortest ways. In the trial that was at one election in 250, and never with a gap over five.

The owner has settled that a gap of five is close enough, that a rare wider one is acceptable, and that not every town need allow three rosettes.

## The code

| In site/src | |
|-|-|
| rules/ | The game, with no vars or views. survey.stet proposes boundaries, and clerk.stet decides. |
| rules/lemmas/ | Parts of the proofs, which never run. |
| drawing/ | The geometry of the island, and of the wards' moving outlines. |
| session.stet, timeline.stet, sharing.stet, aim.stet, dialogs.stet, keyboard.stet | The page's state, and the ways to change it. |
| shelf.stet | Keeps the archive in the browser. |
| words.stet, remarks.stet, news.stet | What the page, the clerk and the newspaper say. |
| views/ | Each part of the page, with its styles and tests beside it. |

A game is saved as its list of moves, which is replayed. So a change to the arrivals, the clerk or the count would change saved games and links, which ledger.tests watches for. Such a change is a new edition of the rules (editions.stet), and each game keeps its own. A tab that's still running an earlier page takes a newer game for unreadable, and leaves it as it is unless the player deletes it there. A game that was begun before the clerk could redraw keeps to handovers, and its wards can end up far from equal. If the game that was last opened can't be read or replayed, the player is told, and gets a new town beside it.

Each game has a key of its own in the browser. A new player's first town is under "game", as is the one from before the archive. "game.removed" says whether each of the last 100 games to go was left or deleted. Where there's no such note, because of a very long sleep, a full browser or an earlier page, a tab takes a town that it knew as empty to have been left, and any other to have been deleted. A finished game's rosettes are saved with it, under a checksum, so that My towns needn't replay anything. A change to the goals would have to change that checksum too (entry.stet). In Chromium, with 200 finished games, loading took about 290 ms and a late move 40 ms, against 230 and 30 before the archive. The list opened in 160 ms, and in 180 with 5,000 games.

The page uses Stet's look, icons, dialogs, toasts, tooltips and shortcuts, and extra/data_table for the election returns and My towns. Stet's tooltips don't follow a text that changes, so such a text goes through views/tips.stet. It leaves out extra/undo, since dropping the last saved move is enough, and still works after a reload. The poll is a bar chart, so it doesn't use extra/data_table. The timeline is the browser's own slider, since it has one thumb. The archive doesn't use `storage.records`, which can't check a record's newest version as it saves.
