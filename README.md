# Bring Back the Puffins

A game in a web page. You're the warden of an empty island, with a small fund and birds that take five years to decide whether to come home.

Each spring you dig burrows, relocate chicks, set out decoys and scarecrows, build walls, lay boardwalk and choose how many boats may land. Then you watch the summer play out. You've succeeded when 25 pairs, with 15 island-born birds among them, nest for three summers running with no decoys. That takes about twenty years, and you can stay on afterward.

Click or drag on the island to use a tool, or use the keys 1 to 9, the arrows and Enter. The **Register** has every banded bird and its family tree, the **Logbook** has every summer, and the **Guide** has the rules. The game is saved in the browser after each move.

    stet run --watch    # serves it at http://127.0.0.1:8080
    stet test           # needs Node 22.15 or later, and Chromium
    stet prove
    stet release        # writes the site to site/dist

Stet's pages are experimental. This one has been tried only in Chromium.

## Presses, clicks and taps

- **One press, click or tap never also acts on something that it has just brought onto the screen.**
- **A held Escape, Enter or Space counts as one press.** The arrows still repeat, and so does scrolling by Space.
- **The ending stays up until you close it,** however the winning summer was skipped.

## Moving things

- **The Move tool, on key 9, carries a thing to another square for $10,** however far. One click, tap or Enter chooses it, and a second puts it down and pays. A drag neither chooses nor moves anything.
- **The island shows what's chosen,** and a chosen wall shows its shelter from the square that's pointed at. A finger can't point, so its second tap just moves the wall.
- **Letting go is free:** press Escape, click the same square, take another tool, let summer come or reload. A thing is also let go if it's taken away meanwhile, as by another tab. After a refusal it's still chosen.
- **The new square must be empty, and of ground that the thing could be built on.** A refusal says why.
- **A thing works from its new square at once, and keeps its age,** and so its refund. The $10 is never returned.
- **A relocated chick goes with its burrow.**
- **A nesting pair's burrow can't be moved,** since puffins choose where they live.
- **Any stretch of boardwalk can be moved, if all of the boardwalk then reaches the jetty.** The stretches beyond it are joined up afresh. If only the moved stretch would be adrift, the refusal says that it has to join the jetty or another boardwalk.
- **Take away refuses a stretch just when another would then have no way to the jetty,** whatever order they were laid or moved in. The others keep their squares and ages.

## Storms and walls

- **The first storm comes in 1983,** and each later one two or three years after the last, also after a win. The seed fixes their years and winds. An island that was saved before there were storms gets its first in 1983, or the year after its current spring if that's later.
- **Its path is the half of the island that faces its wind:** rows 1–5 for north, rows 6–10 for south, columns A–H for west and I–P for east. It strikes after the winter's losses and before any bird comes home, and wrecks every burrow, decoy and scarecrow there that has no shelter, with no refund. Boardwalks and walls stand.
- **A square has shelter** if it's boulders, or a wall stands one to three squares straight upwind. A wall costs $150. The eight squares around it lose 2 safety, once however many walls they touch.
- **A storm kills no banded bird.** Pairs whose burrows are wrecked choose again ahead of all others, in reading order, and lay no egg that summer. A relocated chick in a wrecked burrow is lost, unbanded.
- **The page warns of it** in the spring before and in its own, and marks what it would wreck. It says that chicks would be lost only in its own spring, since a chick has gone by the next. In its own spring the ticks, red warnings, figures, chances and expected gifts allow for that.

## The rules that it keeps

The rules below are **proved,** apart from what's marked as only tested. They all share three gaps:

- The proofs are about the game behind the page. How a click, a drag or a key becomes an action is only tested. So is all that the page shows or says, including its marks, warnings, refusals and reports.
- Where a rule speaks of distance, safety, disturbance, appeal, a burrow that's good enough or close kin, working those out is only tested. So is reading each square's ground off the chart.
- That a summer always finishes isn't proved.

### Birds

- **Band numbers are never reused.** No two birds share a band, and a band stays on its bird after the bird is gone.
- **No bird returns before its time.** None is ashore until five years after it fledged, and none lands unless there's a decoy, or a pair whose nest came through the winter and any storm. One that's still at sea two years after it was due is given up.
- **A bird that's gone stays gone,** and a year of return never changes.
- **A burrow holds one pair,** a female and a male, who live nowhere else. No third bird or relocated chick shares it, and it can't be filled in under them. They keep it until one of them is lost, a storm wrecks it, or they find it no longer good enough.
- **A pair lays at most one egg a year.** Every pair lays one, unless a storm drove it out. Each chick is the nesting pair's own, or was relocated there, and just those that fledge are banded.
- **A chick faces the risks of its own burrow, in that year's outlook.** None starves in a rich year or when it's fed by hand. None is lost to gulls where safety is 10, or to disturbance where there's none. How large the risks are, and that the dice follow them, is only tested.
- **Puffins settle only where they see puffins, and take the best free burrow.** Each pair in turn takes the free burrow with the most appeal, of those that are good enough and have a decoy or a pair within two squares. While there's such a burrow, no pair is turned away, and no single female and male are left unpaired unless they're close kin. The order of the turns is only tested.

### Storms

- **A storm never comes unannounced.** Its year and wind are announced in the spring before, and it comes as announced. A new island's first is in 1983, and each later one is two or three years on. An island saved before there were storms never opens in a storm's own spring. The year of that island's first storm, and the mix of winds and gaps, are only tested.
- **A storm wrecks every burrow, decoy and scarecrow in its path that has no shelter, and nothing else.** A summer with no storm wrecks nothing. The report records just what was wrecked, and the pairs and chicks that were in it.
- **The chicks that the warning counts as lost are just those that a storm takes that summer,** and so none in the spring before. The sentence that gives their number is only tested.
- **A storm kills no banded bird,** and leaves no pair or chick in a burrow that's gone. A pair that it drove out lays no egg. That such pairs stay together and choose first is only partly proved, and their order is only tested.

### Building and moving

- **A thing stands on ground that can take it, and every boardwalk reaches the jetty,** edge to edge.
- **You get what you pay for, and nothing else changes.** A purchase goes through just when the square allows it and the fund can pay, up to ten chicks a year. Anything that's refused changes nothing. The prices are only tested.
- **Taking a thing away returns its price if it was bought this spring,** and otherwise nothing. A stretch of boardwalk is refused just when another would then have no way to the jetty. Every other thing keeps its square and its age.
- **Moving never makes or loses a thing, and costs exactly $10.** The thing goes to an empty square with its age, its refund and any relocated chick. Every other thing keeps its square and its age, and no pair is moved. With the $10 and an empty square of fit ground, a stretch of boardwalk can be moved just when all of it would then reach the jetty, and the rules refuse it as cutting off the rest only if it would. Choosing a thing and letting it go are only tested.

### The logbook, winning and saving

- **A summer adds one true report to the logbook, and leaves the earlier ones alone.** It has the right year, outlook, and counts of pairs, island-born nesters and decoys. It names just the birds that came home, were lost or were given up, and every burrow that was newly settled. Its count of homeless pairs is only tested.
- **The fund gains just what the report says,** and no milestone is paid twice. What earns a milestone, and the size of grants, gifts and awards, are only tested.
- **The game is won by the first three summers in a row** with 25 pairs, 15 island-born nesters and no decoys.
- **The page asks before it replaces an island that it can read.** Nothing else that you do erases a band or a report. The last step, of handing the game to the browser to store, is only tested, and this rule rests on Stet's experimental model of a page.

### What isn't proved

A saved game is **checked as it's read,** against the rules that one moment can show: bands, return times, one pair to a burrow, ground, boardwalks, a report for each year, and a next storm that isn't past. That can't tell whether an edited save's past really happened.

The rest is **only tested**: the chances of coming home and of surviving a winter, who pairs with whom, the outlooks, the expected gifts, the advice, the family trees, the visitors' route, saving, and all that the page shows. rules/model.tests has a plain version of a whole summer, and compares every bird, score and dollar with it, in generated games and in two long ones. Two scripted wardens play whole games to check that it can be won, one with no storms, and one that only follows the page's advice and has to win 30 stormy games within 30 years each. That a game plays as it used to until a storm or a wall is checked for three seeds, against fingerprints of the old build's saves. The map's ticks and warnings, and the expected gifts, are compared with the summers that follow them. presses.tests checks that a held key or a tap acts once, with touch emulated. Page tests read back the figures and lists, and a few of the canvas's pixels. The rest of the artwork was checked by eye.

## Where the brief was silent

- Five years is the earliest return. A bird that doesn't come then gets two more years, at half the chance.
- A chick is banded when it fledges, so one that's refunded or lost uses no number.
- Scarecrows were added, so that the warden has a say in safety as well as in company and disturbance.
- Close kin are a parent and its chick, or two birds that share a parent. Any others may pair.
- The figures and the tick on an empty square leave out the company of pairs that are about to leave. They can't foresee the winter's losses.
- A pair that a storm drove out has no nest while the young birds are coming home, so it draws none of them. The other pairs decide whether to stay before it has chosen again, so it's no company for them either.
- Expected gifts count a pair that's about to leave, or to be driven out, at the burrow that it would move to, or not at all if none would suit it. They're exact if the winter takes no bird and no new pair forms.
- A summer whose storm wrecks the last decoy counts as one without decoys.
- The advice calls a pair threatened if the storm would wreck its burrow, or the company or safety that keeps it there. It weighs one wall at a time, on an empty square or in place of an empty burrow, and passes over one whose gulls would make a pair leave.
- With no storm announced, the wall tool shows the shelter for all four winds. A finger can't hover, so its first tap shows the shelter, and a second builds the wall.
- You can't lose. The grant falls to $100 a year and stays there, so a failed colony can be started again, slowly.
- A year's luck is fixed by the game's seed, so reloading doesn't change it.
- Tabs share one game. If a saved game can't be read, or fails the checks above, the page says so and starts a new one without asking. The old text is kept in the browser, under `puffins.unread`, and a later one under `puffins.unread.2`. If there's no room for that copy, the new game isn't saved.

## Limits

- **An unreadable save is set aside without asking.** The warning goes at the first move, and the old text can be reached only with the browser's developer tools.
- **A crash of the browser may lose the last minute,** and so a summer or two.
- **Single birds draw nobody home.** An island with no decoy and no nesting pair counts as empty, however many birds are on its rocks.
- **When storage is full, the page says only once that it can't save.** You can play on, but a reload loses that play.
- **A chosen thing that another tab takes away is chosen again,** if one of its kind is then put on that square.
- **The advice to take in the decoys doesn't check that every pair would still have company.**
- **Centuries of play may be slow.** A full island's save grows by about 14 KB a year, and all of it is written at every move. Moves are noticeably slower by the hundredth year, and a browser's 5 MB would run out after about 350, when the page says that it can't save.

## The code

It's all in site/src.

- **rules/** has the game, with no vars or views. Start with colony.stet, which has the register and its claims, and then game.stet, whose claims on `play` and `run_summer` say what a move and a summer do.
- **scene/** draws the canvas. A summer is decided and saved first, and pageant.stet then acts it out, with gale.stet for a storm.
- **views/** has the rest of the page, and session.stet, hand.stet, lens.stet and screen.stet have its state. presses.stet keeps a held key or a tap from acting twice.

It uses Stet's look, data table, tree view, tabs, dialogs, toasts, tooltips, shortcuts and icons. It leaves out extra/zoomable, whose drag and arrow keys are needed here for building, so on a phone the island scrolls sideways instead. It also leaves out extra/undo, since going back over a summer would reuse bands, and a spring's purchases can simply be taken back for a refund.
