# Reviews

## 2027-01-08, of 624e8e8

One small bug, which loses no game. The built site was tried in Chromium.

### Bug: a tab that was away misses a wash, and brings the washed game back

1. In noon-1, make TICKET.md's three exits, cross the twin out at Fatou, and turn on "Check my chalk". Go to another page in that tab.
2. In a second tab, open noon-1, stride to Fatou, press "Wash the square and replay", and then open noon-2.
3. In the first tab, press Back, so that the browser shows the page that it had kept.

**Right:** an empty notebook, 5 exits left, and no cross or ring. README.md says that tabs share a market's exits, stride and chalk, and that the rings and the line follow the game, whichever tab changes it. A first tab that stays on the page does show that.

**Seen:** the three old exits, the ringed cross, and "Look again at the twin at Fatou." Chalk out Ama there, and the washed game is saved again: the second tab then opens noon-1 with three exits and two crosses.

A first tab that the browser has frozen meanwhile, as a phone does in the background, also shows the old game. If the second tab stays in noon-1, the first does get the washed square, though with its switch still on.

### For the owner to decide

- **Should a wrong cross be ringed while the exits leave it in doubt?** In noon-1, make only the third of the three exits, cross the twin out at Fatou, and turn the switch on. Fatou has the twin, but the line is "No cross is ringed. Zuzu knows only what you’ve heard." So a player can still lose by the slip that the ticket describes, and a ring comes only once the exits have pinned the bolt down. README.md and "How to play" both say so, and ringing every wrong cross would give the twin away. A middle way is to mark, differently, each cross that the exits don't yet justify.

### Tried, and found right

- **450 games,** 150 in each square, with random routes or the niece's advice, against a separate model that takes the avenues from the picture. Every call, notebook entry, cross, ring, line, price and verdict on luck agreed, and so did 13,650 answers of Zuzu's with their placings and evidence. Forty kinds of her explanations were read. The slowest press was for advice at dusk, at a third of a second.
- **The niece after an exit of your own,** which README.md says may leave you guessing. In 40 dusk markets that began with the shortest way to Kola Gate, she still found the twin.
- **Tabs:** chalk by turns 50 ms apart, in one market and in two; an exit during another tab's walk; leaving during a walk; and Back, Forward, a reload or a frozen tab after another tab's moves.
- **Saves:** full or blocked storage, which the page reports; impossible moves and crosses; and the 200th and 201st played markets. A save that's cut short starts afresh, as the owner chose.
- **Input:** odd links and market numbers, Escape with nothing focused, and a double click on the stride, which doesn't reach the verdict's buttons.
- **A phone:** three rings at 390 pixels, by eye, and that the middle of every cross is on its own stall's button at 320 and 390.

No other browser and no screen reader was tried.
