# Bring Back the Puffins

A game in a web page. You're the warden of an empty island, with a small fund and birds that take five years to decide whether to come home.

Each spring you dig burrows, relocate chicks, set out decoys and scarecrows, lay boardwalk and choose how many boats may land. Then you watch the summer play out. You've succeeded when 25 pairs, with 15 island-born birds among them, nest for three summers running with no decoys. That takes about twenty years, and you can stay on afterward.

Click or drag on the island to use a tool, or use the keys 1 to 7, the arrows and Enter. The **Register** has every banded bird and its family tree, the **Logbook** has every summer, and the **Guide** has the rules. The game is saved in the browser after each move.

    stet run --watch    # serves it at http://127.0.0.1:8080
    stet test           # needs Node 22.15 or later, and Chromium
    stet prove
    stet release        # writes the site to site/dist

Stet's pages are experimental. This one has been tried only in Chromium.

## The rules that it keeps

These are proved:

- **Band numbers are never reused.** No two birds share a band, and a band stays on its bird after the bird is gone.
- **No bird returns before its time.** None is ashore until five years after it fledged.
- **A burrow holds one pair,** a female and a male, who live nowhere else. No third bird or relocated chick shares it, and it can't be filled in under them.
- **A pair lays at most one egg a year.** A year's broods are one to a burrow, and no burrow fledges two chicks in a year. Each chick is the nesting pair's own, or was relocated there.
- **Puffins settle only where they see puffins, and take the best free burrow.** The step that houses a pair picks a free burrow with a decoy or a pair within two squares, and no free burrow that's good enough has more appeal. It doesn't turn a pair away while there is one. Measuring distance, scoring appeal and deciding what's good enough are only tested.
- **The fund is never overdrawn by a move.** A move costs just what the game says, and a refused one changes nothing. The prices, refunds and income are only tested.
- **The game is won by the first three summers in a row** whose counts meet the goal with no decoys. Taking those counts is only tested.
- **The page asks before it starts a new island.**

The rest is only tested: the chances of coming home and of fledging, who pairs with whom, when a pair leaves, where things can be built, the advice, the family trees, saving, and all that the page shows. Two scripted wardens play whole games to check that it can be won, and one of them only follows the page's advice. Page tests read back the figures and lists, and a few of the canvas's pixels. The rest of the artwork was checked by eye.

## Where the brief was silent

- Five years is the earliest return. A bird that doesn't come then gets two more years, at half the chance.
- A chick is banded when it fledges, so one that's refunded or lost uses no number.
- Scarecrows were added, so that the warden has a say in safety as well as in company and disturbance.
- You can't lose. The grant falls to $100 a year and stays there, so a failed colony can be started again, slowly.
- A year's luck is fixed by the game's seed, so reloading doesn't change it.
- Tabs share one game. If a saved game can't be read, or breaks the register's rules, the page says so and starts a new one.

## The code

It's all in site/src.

- **rules/** has the game, with no vars or views. Start with colony.stet, which has the register and its claims, and then game.stet.
- **scene/** draws the canvas. A summer is decided and saved first, and pageant.stet then acts it out.
- **views/** has the rest of the page, and session.stet, hand.stet, lens.stet and screen.stet have its state.

It uses Stet's look, data table, tree view, tabs, dialogs, toasts, tooltips, shortcuts and icons. It leaves out extra/zoomable, whose drag and arrow keys are needed here for building, so on a phone the island scrolls sideways instead. It also leaves out extra/undo, since going back over a summer would reuse bands, and a spring's purchases can simply be taken back for a refund.
