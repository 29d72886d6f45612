# The Wriggling Wards

A game about an island town whose five voting wards redraw themselves after every move. You place the households, a fussy clerk evens out the wards, and their elections decide which buildings you get next. One resident in four wants fountains everywhere, and with care they can have them.

It's a page of HTML and SVG, written in Stet. Stet's pages are experimental, and this one has been tried only in Chromium.

    stet run --watch    # serves it at http://127.0.0.1:8080, and needs Node 22.15 or later
    stet prove --thorough && stet test --thorough --scripts
    stet release        # writes the site to site/dist

## How to play

- **Each turn, place a household** of one to four people, who want parks, markets or fountains. Point at a plot to see what the clerk would do and how the wards would then vote, and click to build. With a finger, tap once to try and again to build. The arrow keys and Enter work too.
- **Every ten turns, each ward votes** for a building, which you place in that ward. A game has four elections.
- **A household next door to its wish is pleased,** and takes in one lodger, who votes the same way.
- **Your commission** has three goals, worth a rosette each. New town offers three commissions, and the same town number always brings the same households.

The game is saved in the browser, and any move can be undone. Starting a town replaces the old one.

### Where the brief was silent

- Only households count as turns. The five buildings go up between turns, and the clerk looks at the map after each.
- A tie goes to parks, and then to markets.
- A ward that has no vacant plot may have its building anywhere.
- "The town they wanted" shares out as many buildings as have been won, in proportion to today's residents.

## The rules that it keeps

These are proved. The files are in site/src/rules.

| Rule | How it's kept |
|-|-|
| Every house is in exactly one ward. | The map has one ward for each plot, so nothing else can be written (wards.stet). |
| Every ward stays connected. | Each ward keeps its hall, and each of its plots can be walked to from there without leaving the ward. This is checked on every redrawing, and a map that fails isn't adopted. The check is proved never to pass a broken ward (wards.stet). |
| The clerk moves a boundary only to improve the balance. | He checks that each change narrows the gap between its two wards. It's proved that this lowers the sum of the squares of all five populations, never makes the largest ward larger or the smallest smaller, and comes to an end (clerk.stet). |
| The clerk doesn't look at preferences. | The new boundaries depend only on the old ones, and on how many people live on each plot, lodgers included (town.stet). |
| Votes add up to the number of residents. | They do in each ward and in the whole town, and no wish gains or loses a vote by where the boundaries run (election.stet). |
| Every ten turns, the wards choose the next buildings. | There's one election for each ten turns. No wish has more votes than a ward's winner, and the five winners are put in line to be built (game.stet, wishes.stet). |
| The two towns can be fairly compared. | They have the same number of buildings, and sharing out is never off by a whole building (comparison.stet). |

These are only tested:

- Which plots are neighbors, who gets a lodger, and that a household votes for its own wish. The proofs above take these as given, and are about calls that don't panic.
- That the clerk finds improvements, and keeps the wards close. He only passes land between two wards that touch, so he can miss a better map. In the five random games that the tests play, the wards are within five people of each other at every election. A player who hems a ward in can make the gap wider.
- Where a tile may go, the arrivals, the goals, the running total of buildings, and saving.
- Everything that the page shows. Page tests read back the poll, the newspaper, the two towns and the final report, and count the houses on the map at each election of a whole game.

## The code

| In site/src | |
|-|-|
| rules/ | The game, with no vars or views. survey.stet proposes boundaries, and clerk.stet decides. |
| drawing/ | The geometry of the island, and of the wards' moving outlines. |
| session.stet, aim.stet, dialogs.stet, keyboard.stet | The page's state, and the ways to change it. |
| words.stet, remarks.stet, news.stet | What the page, the clerk and the newspaper say. |
| views/ | Each part of the page, with its styles and tests beside it. |

A saved game is only its list of moves, which is replayed. So a change to the arrivals or the clerk changes saved games, and one that no longer replays gives way to a new town.

The page uses Stet's look, icons, dialogs, toasts, tooltips and shortcuts, and extra/data_table for the election returns. It leaves out extra/undo, since dropping the last saved move is enough, and still works after a reload. The poll is a bar chart, so it doesn't use extra/data_table.
