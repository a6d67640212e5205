# Reviews

## 2027-01-09, after the Move tool (9c9c68d)

I played the built page in Chromium, by mouse, keys and touch, at desktop and phone sizes. I tried double clicks, a held Enter, two tabs, starting over, old, edited and cut-short saves, full storage, a killed browser, and a century's register of 1,600 birds.

I also made 1,320 random plays on four islands, and checked the saved game after each against a separate model of building, moving and refunds. They took in 61 summers and 25 storms, each checked for bands, return times, pairs, chicks, wrecks and the fund. The only difference was bug 2. Nothing panicked or was slow.

### Bugs, worst first

**1. The warning of next year's storm says that this year's chicks would be lost.**
- Input: on a new island, let summers come until spring 1982, when the 1983 storm is announced. Dig a marked burrow in its path (F6, for a west storm), and put a chick in it.
- Right: the burrow would be wrecked, but no chick lost. A chick relocated in 1982 fledges or dies that summer, a year before the storm.
- Seen: "A storm next year … it would wreck 1 burrow (F6). 1 relocated chick would be lost." The inspector gave the same chick an 80% chance. It fledged, and the 1983 storm took no chick. A warden who believes the warning gives up a year's chicks, or pays to shelter or move them. scene/marks.tests expects the wrong sentence for 1982.

**2. Take away refuses a stretch of boardwalk, saying that it would cut off the rest, when it wouldn't.**
- Input: on a new island, lay boardwalk at C8, D8, D7 and C7, in that order. Take away D8.
- Right: it goes, and $30 comes back. D7 still reaches the jetty by C7 and C8, which is all that README.md asks, and the tool's hint says "Anything that you bought this spring is refunded in full."
- Seen: "That would cut off the rest of the boardwalk. Start from its far end.", and nothing changed. Yet Move will carry that same stretch to C6. To be rid of D8, I had to take up D7 too and lay it again, which costs $30 if D7 is from an earlier year.
- Moving D8 to E8 is rightly refused, since E8 would join nothing, but with the same untrue sentence.

**3. A thing that was let go is chosen again by itself.**
- Input: with a decoy at F6 and $500, choose it with Move. In a second tab, take it away, and buy a new decoy at F6. Back in the first tab, click J6.
- Right: "There's nothing there to move.", and $460. README.md says that a thing is let go "if it's taken away meanwhile, as by another tab".
- Seen: the first tab let go, and then showed "Decoy at F6 chosen." again. The click moved the new decoy to J6, and left $450. The choice also comes back if the second tab moves the first decoy away, and then buys another at F6.

### For the owner to decide

README.md names each of these. I tried them, and they could hurt a player.

- **A nesting pair's burrow can't be moved,** though the ticket says "anything I've built". This is README.md's open question.
- **A crash loses the latest play.** I played from 1988 to 1991 and killed the browser two seconds later. It reopened in 1988, without a word.
- **With storage full, the page says just once that it can't save.** I dismissed that and played three more summers with no further warning, and a reload lost them all.
- **A damaged save is replaced without asking.** The warning goes at the first click that builds, and the old island can then be reached only with developer tools.
- **Single birds draw nobody home.** With four ashore and no decoy, all 20 birds that were due were given up. The advice did say to put out decoys.
