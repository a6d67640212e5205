# Reviews

## 2027-01-09, after the Move tool (9c9c68d)

I played the built page in Chromium, by mouse, keys and touch, at desktop and phone sizes. I tried double clicks, a held Enter, two tabs, starting over, old, edited and cut-short saves, full storage, a killed browser, and a century's register of 1,600 birds.

I also made 1,320 random plays on four islands, and checked the saved game after each against a separate model of building, moving and refunds. They took in 61 summers and 25 storms, each checked for bands, return times, pairs, chicks, wrecks and the fund. The only difference was bug 2. Nothing panicked or was slow.

### Bugs, worst first

**1. The warning of next year's storm says that this year's chicks would be lost.**
- Input: on a new island, let summers come until spring 1982, when the 1983 storm is announced. Dig a marked burrow in its path (F6, for a west storm), and put a chick in it.
- Right: the burrow would be wrecked, but no chick lost. A chick relocated in 1982 fledges or dies that summer, a year before the storm.
- Seen: "A storm next year … it would wreck 1 burrow (F6). 1 relocated chick would be lost." The inspector gave the same chick an 80% chance. It fledged, and the 1983 storm took no chick. A warden who believes the warning gives up a year's chicks, or pays to shelter or move them. scene/marks.tests expects the wrong sentence for 1982.

**2. Take away refuses a stretch of boardwalk, saying that it would cut off the rest, when it wouldn't.**
- Input: on a new island, lay boardwalk at C8, D8, D7 and C7, in that order. Take away D8.
- Right: it goes, and $30 comes back. D7 still reaches the jetty by C7 and C8, which is all that README.md asks, and the tool's hint says "Anything that you bought this spring is refunded in full."
- Seen: "That would cut off the rest of the boardwalk. Start from its far end.", and nothing changed. Yet Move will carry that same stretch to C6. To be rid of D8, I had to take up D7 too and lay it again, which costs $30 if D7 is from an earlier year.
- Moving D8 to E8 is rightly refused, since E8 would join nothing, but with the same untrue sentence.

**3. A thing that was let go is chosen again by itself.**
- Input: with a decoy at F6 and $500, choose it with Move. In a second tab, take it away, and buy a new decoy at F6. Back in the first tab, click J6.
- Right: "There's nothing there to move.", and $460. README.md says that a thing is let go "if it's taken away meanwhile, as by another tab".
- Seen: the first tab let go, and then showed "Decoy at F6 chosen." again. The click moved the new decoy to J6, and left $450. The choice also comes back if the second tab moves the first decoy away, and then buys another at F6.

### For the owner to decide

README.md names each of these. I tried them, and they could hurt a player.

- **A nesting pair's burrow can't be moved,** though the ticket says "anything I've built". This is README.md's open question.
- **A crash loses the latest play.** I played from 1988 to 1991 and killed the browser two seconds later. It reopened in 1988, without a word.
- **With storage full, the page says just once that it can't save.** I dismissed that and played three more summers with no further warning, and a reload lost them all.
- **A damaged save is replaced without asking.** The warning goes at the first click that builds, and the old island can then be reached only with developer tools.
- **Single birds draw nobody home.** With four ashore and no decoy, all 20 birds that were due were given up. The advice did say to put out decoys.

## 2027-01-09, a second look at the same code (c93eab8)

I looked where the review above didn't, in Chromium: the ending, the advice, the expected gifts, the Look tool, the register's sorting, search and filters, the family trees, and whole summer shows. I also tried reduced motion, swipes and a pinch, blocked storage, a frozen tab, and going Back to a tab after another had played on. The code hasn't changed, so the three bugs above are still open.

In twelve 30-year games, the page gave the right year for each win, no close kin paired, and no milestone was paid twice. Of 4,700 chances to come home, 2,466 were taken, where the odds give 2,480. The family cards of 100 birds agreed with the save. Nothing panicked, and no saved play was lost.

Below, "advised" means a game played by `follow_advice` in rules/warden.tests, and then opened in the page.

### Bugs, worst first

**4. Skipping the winning summer with Escape skips the ending too.**
- Input: open advised seed 3 in spring 1993, or any game that's one summer from a win. Let summer come, and press Escape once during the show.
- Right: "The puffins are back", with the game's totals, as after clicking Skip or watching to the end. The Guide says only that "Escape skips a summer."
- Seen: the ending opened and closed within 10 ms, in six tries of six on three islands. The page went on to spring 1994, with the win told only in the side column. Reloading in that spring brings the ending up, but nothing says so. A player who skips summers by Escape misses the end of a twenty-year game.

**5. The expected gifts count pairs that the same page says will leave.**
- Input: in the spring of a south storm, with cautious boats, have a pair at E5, decoys at E6 and F6, and boardwalk at C8 and C7. That's `Stage { wind: :south, pairs: "E5", decoys: "E6 F6", boardwalk: "C8 C7" }`, with the boats changed.
- Right: about $56. The storm will take both decoys, and the inspector already says "They'll leave, with no company." No other burrow exists. README.md says that in a storm's own spring the expected gifts allow for it.
- Seen: "About $104 in gifts". The pair left, no bird was lost in the winter, and the gifts were $56.
- It needs no storm. With two pairs beside a boardwalk, no decoys and Busy boats, one card said both "2 pairs are about to leave" and "About $512 in gifts". They left, and the gifts were $224. So Busy boats look most profitable just when they would drive the birds off.

**6. On a phone, tapping a pair can open another bird's family.**
- Input: open advised seed 1 in spring 1993, on a touch screen of 390 by 800, scrolled to the top. Take Look, and tap I4. The inspector says "Marnie and Drift". Tap it again.
- Right: Marnie's family (#068), as with a mouse. The tool's hint says "Click a pair to open their family tree."
- Seen: Sprat's (#019), who "Nests at G6 with Hugo". That happened for 4 of the 29 pairs in view (G4, I4, J3 and F8), each time that I tried, and for 2 of 23 on another island at 360 by 740. It didn't happen with a mouse, or at tablet sizes.

### For the owner to decide

- **The advice to take in the decoys doesn't check that the pairs have company.** On advised seed 6, in spring 1989, I added a burrow at O5 and decoys at N4, N5 and O4, and then built only the walls that were advised. A pair settled at O5. In 1991 the advice said "There are enough real puffins now to keep each other company." I pressed its button, which takes every decoy without asking and refunds no old one, and it then said "1 pair is about to leave", for want of company. The decoys do have to go for a win, so this may be acceptable.
