# Reviews

## 2027-01-08, of 624e8e8

One small bug, which loses no game. The built site was tried in Chromium.

### Bug: a tab that was away misses a wash, and brings the washed game back

1. In noon-1, make TICKET.md's three exits, cross the twin out at Fatou, and turn on "Check my chalk". Go to another page in that tab.
2. In a second tab, open noon-1, stride to Fatou, press "Wash the square and replay", and then open noon-2.
3. In the first tab, press Back, so that the browser shows the page that it had kept.

**Right:** an empty notebook, 5 exits left, and no cross or ring. README.md says that tabs share a market's exits, stride and chalk, and that the rings and the line follow the game, whichever tab changes it. A first tab that stays on the page does show that.

**Seen:** the three old exits, the ringed cross, and "Look again at the twin at Fatou." Chalk out Ama there, and the washed game is saved again: the second tab then opens noon-1 with three exits and two crosses.

A first tab that the browser has frozen meanwhile, as a phone does in the background, also shows the old game. If the second tab stays in noon-1, the first does get the washed square, though with its switch still on.

### For the owner to decide

- **Should a wrong cross be ringed while the exits leave it in doubt?** In noon-1, make only the third of the three exits, cross the twin out at Fatou, and turn the switch on. Fatou has the twin, but the line is "No cross is ringed. Zuzu knows only what you’ve heard." So a player can still lose by the slip that the ticket describes, and a ring comes only once the exits have pinned the bolt down. README.md and "How to play" both say so, and ringing every wrong cross would give the twin away. A middle way is to mark, differently, each cross that the exits don't yet justify.

### Tried, and found right

- **450 games,** 150 in each square, with random routes or the niece's advice, against a separate model that takes the avenues from the picture. Every call, notebook entry, cross, ring, line, price and verdict on luck agreed, and so did 13,650 answers of Zuzu's with their placings and evidence. Forty kinds of her explanations were read. The slowest press was for advice at dusk, at a third of a second.
- **The niece after an exit of your own,** which README.md says may leave you guessing. In 40 dusk markets that began with the shortest way to Kola Gate, she still found the twin.
- **Tabs:** chalk by turns 50 ms apart, in one market and in two; an exit during another tab's walk; leaving during a walk; and Back, Forward, a reload or a frozen tab after another tab's moves.
- **Saves:** full or blocked storage, which the page reports; impossible moves and crosses; and the 200th and 201st played markets. A save that's cut short starts afresh, as the owner chose.
- **Input:** odd links and market numbers, Escape with nothing focused, and a double click on the stride, which doesn't reach the verdict's buttons.
- **A phone:** three rings at 390 pixels, by eye, and that the middle of every cross is on its own stall's button at 320 and 390.

No other browser and no screen reader was tried.

## 2027-01-08, a second look, of 87c7147

Two small bugs. The released site was tried in Chromium, where the review above didn't look. The code hasn't changed since, so its bug and its question are still open.

### Bug 1: a tab that's loading can undo a move in another market

1. In noon-6, with nothing played, trace the route between Bisi and Coco, Fatou and Gifty, Fatou and Jojo, and Ife and Jojo, to Drum Gate.
2. Start loading morning-1 in a second tab, as when a friend's link is opened in the background. Do nothing there.
3. While it loads, press "Storm off" in the first tab.

**Right:** the exit is kept, and there are 4 exits left. README.md says that the browser remembers a played market's exits, and that a market that's only opened pushes none out. The owner's ticket in 2addfec says "Opening a market … never costs me another that I've played."

**Seen:** the notebook showed "Cried between Bisi and Coco." and 4 exits left. Within about a second it was back to 5 exits left, with no message, and the save had no exit. A cross can vanish in the same way. Only the move made at that moment was lost.

It depends on timing, so try it by a script. Over a run of noon markets, with reduced motion, 4 of 37 exits were lost when the press came 20 to 200 ms after the load began. With the loading tab's processor slowed fourfold, 13 of 27 were lost, between 140 and 400 ms.

### Bug 2: a double click on the stall that you ask about also chalks it

In noon-1, make TICKET.md's three exits, press "Ask about a stall", and double-click Fatou. A double tap at 390 pixels does the same.

**Right:** her answer, and no cross. The ticket in bfa9fd3 says that asking "changes no chalk". A double click on "Storm off" or "Not yet" counts once, and one on a stall at any other time leaves its chalk as it was.

**Seen:** "The twin must be at Fatou", and the twin is crossed out at Fatou and saved that way. It's the slip of the chalk that TICKET.md is about, though the cross is in plain sight.

### For the owner to decide

- **Should the niece always finish a noon market after one exit of your own?** Noon was given a fifth exit because "one imperfect exit can leave a player guessing", and it still can. In noon-1209, leave with her finest between Bisi and Coco, Bisi and Fatou, and Ama and Efua, to Kola Gate. Then take Zuzu's advice four times. She ends with "You’ll have to guess, Auntie", between Ama and Coco. From a washed square she finds Ama in three, so there were exits enough. README.md allows this, and it's rare. In a model of her advice, tried after every first exit, it takes her finest cloth and then hits at most 2 of noon's 1,320 deals, and it never happens in the morning. At dusk, a first exit that passes between no stalls leaves a guess in 10 of 1,716 deals, such as dusk-244.
- **Should "Storm off" bring the square into sight?** On a phone held sideways (844 by 340), that button and the square don't fit on the screen together, so the walk and her cry happen out of sight. The notebook still tells the outcome.

### Tried, and found right

- **Drags and taps:** 48 wobbling drags along random routes, by mouse and by finger, each gave the route that was meant. None of 240 broad taps both chalked a stall and changed the route. Every stall's name is on its own button.
- **Double clicks** on 16 other controls, at two widths, did no harm.
- **Two tabs at random:** over 8,000 presses and changes of market, with and without reduced motion, gave no panic. Tabs in one market agreed whenever they were compared. With storage full, one tab's save left the other's unsaved exits alone.
- **The keyboard alone** plays a game from the route to the wash, and holding Enter on a dot spends no exit. In Chromium's accessibility tree, every control has a name, and each notebook entry names its cloth.
- **By eye,** noon-1 can be played with forced colors, with a 24-pixel font, and with red-green color blindness simulated.
- **Speed:** with a save of 200 markets (275 KB) and the processor slowed sixfold, chalk and the slowest tap on a dot took about 0.2 s, and advice at dusk 0.9 s. Opening 150 markets left no pile of nodes or listeners.
- **Served from a subfolder,** and with a query in the address, the game and its addresses work. Only the tab's icon is missing, since it's asked for at /icon.svg.

No other browser, real phone or screen reader was tried, and nobody listened to the sound.
