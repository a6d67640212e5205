# Bring Back the Puffins

In this web game, you're the warden of an empty island, rebuilding its puffin colony on a small fund. Puffins settle only where they see other puffins, so you rear chicks, wait five years, and fool them home with wooden decoys. You've succeeded when the colony no longer needs the decoys, which takes about twenty years.

## How to play

Run `stet run --watch` in this folder, and open http://127.0.0.1:8080. You need Node 22.15 or later.

Each spring you dig burrows, relocate chicks, set out decoys and scarecrows, build walls, lay boardwalk and choose how many boats may land. Then you watch the summer play out. Choose a tool, and click or drag on the island, or use the keys 1 to 9, the arrows and Enter. The page advises you as you go. The **Register** has every banded bird and its family tree, the **Logbook** has every summer, and the **Guide** explains the game.

### A first spring

Every new island begins in 1973 with $1,500.

1. Choose **Burrow**, and click F7, G7, F8, G8, H8 and G9. The fund falls to $1,200.
2. Choose **Chick**, and click the same six squares. The fund falls to $720.
3. Choose **Boardwalk**, and click C8, C7 and C6. The fund falls to $630, and the page expects "About $64 in gifts and a $500 grant."
4. Click **Let summer come**. Sixteen visitors give $64, and spring 1974 begins with $1,194.

How many of the chicks fledge is down to luck. They're due home in 1978, so put decoys near the burrows by then.

## The rules

### Birds

These are proved:

- A chick is banded just when it fledges, so one that's refunded or lost uses no number. No two birds share a band, and a bird keeps its band for good.
- No bird is ashore until five years after it fledged, and none lands unless there's a decoy, or a pair whose nest came through the winter and any storm. One that's still at sea two years after it was due is given up. A bird that's gone stays gone, and a year of return never changes.
- A burrow holds one pair, a female and a male, who live nowhere else. No third bird or relocated chick shares it, and it can't be filled in or moved while they nest there. They keep it until one of them is lost, a storm wrecks it, or they find it no longer good enough.
- Each pair in turn takes the free burrow with the most appeal, of those that are good enough and have a decoy or a pair within two squares. While there's such a burrow, no pair is turned away, and no single female and male are left unpaired unless they're close kin.
- Every pair lays one egg a year, or none if a storm drove it out. Each chick is the nesting pair's own, or was relocated there.
- A chick faces the risks of its own burrow, in that year's outlook. None starves in a rich year or when it's fed by hand. None is lost to gulls where safety is 10, or to disturbance where there's none.

These are only tested:

- A bird that doesn't come home when it's due has half the chance in each of its two more years.
- Close kin are a parent and its chick, or two birds that share a parent. Any others may pair.
- Scarecrows give you a say in safety, as well as in company and disturbance.
- The game's seed fixes each year's luck, and the years and winds of storms, so reloading changes none of it.

### Building, taking away and moving

These are proved:

- A thing stands on ground that can take it, and all of the boardwalk reaches the jetty, edge to edge.
- A purchase goes through just when the square allows it and the fund can pay, up to ten chicks a year. You get what you paid for, and nothing else changes. Anything that's refused changes nothing.
- Taking a thing away returns its price if it was bought this spring, and otherwise nothing.
- The Move tool carries a thing to an empty square that it could be built on, for exactly $10 however far. The thing keeps its age and its refund, which never includes the $10. A relocated chick goes with its burrow.
- Taking away or moving one thing leaves every other on its square, with its age.
- A stretch of boardwalk can be taken away, or moved for the $10 to a square that would take it, just when all of the boardwalk would then reach the jetty, whatever order it was laid in. The rest is joined up afresh, and the rules refuse a stretch as cutting off the rest only if it would.

These are only tested:

- With Move, on key 9, one click, tap or Enter chooses a thing, and a second puts it down and pays. A drag neither chooses nor moves anything. The island shows what's chosen, and the thing works from its new square at once.
- It's free to let go, by pressing Escape, clicking the same square, taking another tool, letting summer come or reloading. A thing is also let go if it's taken away meanwhile, as by another tab.
- A refusal says why, and leaves the thing chosen. If only the moved stretch would be adrift, it says that a boardwalk has to join the jetty or another boardwalk.

### Storms and walls

These are proved:

- A new island's first storm is in 1983, and each later one comes two or three years after the last, even after a win. Its year and wind are announced in the spring before, and it comes as announced.
- Its path is the half of the island that faces its wind. That's rows 1–5 for north, 6–10 for south, columns A–H for west and I–P for east.
- It wrecks every burrow, decoy and scarecrow in its path that has no shelter, with no refund. A square has shelter if it's boulders, or a wall stands one to three squares straight upwind. Boardwalks and walls stand, and a summer with no storm wrecks nothing.
- It kills no banded bird. It drives a pair out of a wrecked burrow, and a relocated chick in one is lost.
- The chicks that the warning counts as lost are just those that a storm takes that summer. It counts none in the spring before.
- An island that was saved before there were storms never opens in a storm's own spring.

These are only tested:

- Such an island gets its first storm in 1983, or the year after its current spring if that's later.
- A storm strikes after the winter's losses and before any bird comes home.
- Pairs that it drove out stay together, and choose again ahead of all others, in reading order. Only part of that is proved. Until they choose, they draw no young birds home, and are no company for the pairs that are deciding whether to stay.
- A wall costs $150. The eight squares around it lose 2 safety, once however many walls they touch.

### The logbook, money and winning

These are proved:

- A summer adds one report to the logbook, and leaves the earlier ones alone. It has the right year, outlook, and counts of pairs, island-born nesters and decoys. It names just the birds that came home, were lost or were given up, and every burrow that was newly settled. It records just what a storm wrecked, and the pairs and chicks that were in it.
- The fund gains just what the report says, and no milestone is paid twice.
- The game is won by the first three summers in a row with 25 pairs, 15 island-born nesters and no decoys. A summer whose storm wrecks the last decoy counts as one without.

This is only tested:

- You can stay on after a win, and you can't lose. The grant falls to $100 a year and stays there, so a failed colony can be started again, slowly.

### Saving

This is proved:

- The page asks before it replaces an island that it can read. Nothing else that you do erases a band or a report. This proof rests on Stet's experimental model of a page.

These are only tested:

- The game is saved in the browser after each change, and tabs share one game.
- A save is checked as it's read, against the rules that one moment can show: bands, return times, one pair to a burrow, ground, boardwalks, a report for each year, and a next storm that isn't past. That can't tell whether an edited save's past really happened.
- If a save can't be read, or fails those checks, the page says so and starts a new island without asking. It keeps the old text in the browser under `puffins.unread`, and a later one under `puffins.unread.2`. If there's no room for that copy, the new game isn't saved.

### The page

These are all only tested:

- The page warns of a storm in the spring before and in its own, and marks what it would wreck. In the storm's own spring, the ticks, red warnings, figures, chances and expected gifts allow for that.
- The figures and the tick on an empty square leave out the company of pairs that are about to leave. They can't foresee the winter's losses.
- The expected gifts count a pair that's about to leave, or to be driven out, at the burrow that it would move to, or not at all if none would suit it. They're exact if the winter takes no bird and no new pair forms.
- The advice calls a pair threatened if the storm would wreck its burrow, or the company or safety that keeps it there. It weighs one wall at a time, on an empty square or in place of an empty burrow, and passes over one whose gulls would make a pair leave.
- A wall that you're building or moving shows its shelter from the square that's pointed at, for all four winds if no storm is announced. A finger can't point, so its first tap shows a new wall's shelter and a second builds it. A chosen wall just goes where it's tapped.
- One press, click or tap never also acts on something that it has just brought onto the screen.
- A held Escape, Enter or Space counts as one press. The arrows still repeat, and so does scrolling by Space.
- The ending stays up until you close it, however the winning summer was skipped.

## What the proofs cover

The proved rules share three gaps:

- The proofs are about the game behind the page. How a click, a drag or a key becomes an action is only tested, and so is handing the game to the browser to store. So is all that the page shows or says, including its marks, warnings, refusals, advice, reports, family trees and visitors' routes.
- Where a rule speaks of distance, safety, disturbance, appeal, a burrow that's good enough or close kin, working those out is only tested. So is reading each square's ground off the chart.
- That a summer always finishes isn't proved.

Most figures are only tested too. Those are the prices, grants, gifts and awards, what earns a milestone, and a report's count of homeless pairs. So are the chances of coming home, fledging and surviving a winter, that the dice follow them, the mix of outlooks, winds and gaps between storms, who pairs with whom, and the order in which pairs choose.

rules/model.tests compares every bird, score and dollar with a plain version of a summer. Scripted wardens check that the game can be won, and one that only follows the advice has to win 30 stormy games within 30 years each. Fingerprints of an old build's saves check that three seeds play as they used to until a storm or a wall. The forecasts are compared with the summers that follow them. Page tests use the mouse, keys and emulated touch, and read back the figures, the lists and a few pixels. The rest of the artwork was checked by eye.

## Limits

- Stet's pages are experimental, and this one has been tried only in Chromium.
- The warning of an unreadable save goes at your first change, and the old text can be reached only with the browser's developer tools.
- A crash of the browser may lose the last minute, and so a summer or two.
- When storage is full, the page says only once that it can't save. You can play on, but a reload loses that play.
- Centuries of play may be slow. A full island's save grows by about 14 KB a year, and all of it is written at every change. That's noticeable by the hundredth year, and a browser's 5 MB would run out after about 350.
- Single birds draw nobody home, however many are on the rocks.
- The advice to take in the decoys doesn't check that every pair would still have company.
- A chosen thing that another tab takes away is chosen again, if one of its kind is then put on that square.

## The code

    stet test       # runs the tests, which need Chromium
    stet prove      # proves the claims
    stet release    # writes the site to site/dist

It's all in site/src.

- **rules/** has the game, with no vars or views. Start with colony.stet, which has the register and its claims. Then read game.stet, where `play` does one thing to a square and `run_summer` takes a summer's steps. game/summer_rules.stet spells out each rule that a summer keeps. grounds.stet places things, and grounds/boardwalk.stet keeps the boardwalk joined up. survey.stet makes the forecasts, and remarks.stet words them for the inspector.
- **scene/** draws the canvas. sprites.stet has each drawing, with its frame. A summer is decided and saved first, and pageant.stet then acts it out, with gale.stet for a storm.
- **views/** has the rest of the page. Its state is in session.stet (the saved game), hand.stet (the tools and the pointer), lens.stet (the figures on the island), storm_watch.stet (the warning) and screen.stet. presses.stet keeps a held key or a tap from acting twice.
- The tests' shared helpers are in player.tests, and in helpers.tests, stage.tests and warden.tests under rules/.

Keep the spec functions and rules/model.tests apart from the code that they check, or one slip would change both.

The page uses Stet's look, data table, tree view, tabs, dialogs, toasts, tooltips, shortcuts and icons. It leaves out extra/zoomable, whose drag and arrow keys are needed here for building, so on a phone the island scrolls sideways instead. It also leaves out extra/undo, since going back over a summer would reuse bands, and a spring's purchases can simply be taken back for a refund.
