# The Grand Walk Away

A game of deduction in a watercolor cloth market. You want Nana Victoire's finest wax print for a wedding, and one of her rivals hides its twin. Storm off a few times, listen for when she calls you back, and then stride to the stall that you suspect. If you're right, she halves her price.

## Playing

1. **Pick up a cloth.** The panel lists every bolt that the rivals hide, and which of them share your cloth's color or motif.
2. **Trace a route to a gate,** by tapping the dots, dragging along them, or using Tab and Enter. A far dot is reached by the shortest way, and an earlier one cuts the route back.
3. **Storm off.** Your dye stops where she cried out, under a mark with the numbers of all the exits that ended there. Each stall that you passed between gets a note of her silence or her cry. The notebook tells her silences first, and then her cry. Tap an entry to see its dye and number alone.
4. **Stride to a stall.** You get one try, and it doesn't use an exit.

As a walk begins and as it ends, the page scrolls just enough to show the whole square and what's said, and after the stride the verdict's heading. In a short window the square is drawn smaller, to fit. In a window that's wider than it's tall, and at least 544 pixels wide, the controls are beside it.

The *telling bolts* are the twin and then its look-alikes. Choose one to **work on,** and tap a stall to chalk that bolt out there, or to rub the cross away. A look-alike's cross is in its own color, with its motif in the middle, on the stall's roof. All chalk shows until the stride.

If you're stuck, **ask your niece,** Zuzu. She knows only what you do. She replaces the twin's chalk with what really follows, and draws an exit to try.

Or **ask about a stall,** at any time but during a walk, and she says whether it could hide the bolt that you're working on. That costs nothing, and her answer never goes by your chalk.

- If it could, she gives the first placing of the telling bolts, by rivals' names, that fits every exit. If no other stall could, she says that it *must* be there.
- If it couldn't, she names her evidence and explains it. That's the earliest exit whose silence at that stall rules the bolt out. Failing that, it's the fewest exits that rule it out by themselves, and the earliest of those that tie.
- While her answer stands, the stall is marked and her evidence is picked out. It goes when you dismiss it, choose another bolt, pick out an entry, ask for advice or leave the market, or when the exits or the stride change in any tab.

Turn on **Check my chalk,** and she rings in red each wrong cross that she finds, for every telling bolt. A cross is *wrong* if that stall does hide that bolt. She still knows only what you do, so she finds one just when the exits that you've seen to the end show that the bolt *must* be there. A cross with no ring may yet be wrong.

- A line under the switch names the ringed crosses, the twin's first, or says that there are none. A screen reader is told when it changes. The rings and the line follow the game, whichever tab changes it.
- Checking is free, and changes nothing else. An answer of hers that stands is left alone, and her answers and advice still ignore your chalk.
- The switch belongs to one tab. It isn't saved, and is off whenever a market opens. From the stride on, there's no switch, ring or line.

After a guess, the verdict names the stalls that could still have had the twin. If yours had been ruled out, it gives her evidence and explanation too. You can still ask, and she answers as she would have just before the stride.

| Square | Stalls | Her cloths | Bolts like the twin | Exits allowed | Most that the niece needs |
|-|-|-|-|-|-|
| Morning | 8 | 3 | 1 | 3 | 2 |
| Noon | 12 | 5 | 2 | 5 | 4 |
| Dusk | 13 | 4 | 2 | 5 | 5 |

A market's number is its seed, and its address, such as `#noon-12`, gives a friend the same one. A link that names no market says so, and leads to the one that you last opened.

A market is *played* while it has an exit, a stride or any bolt's chalk. The browser remembers those for the 200 played markets that you opened most recently, and its tabs share them. A market that's only opened pushes none out, and a saved entry that can't be read costs only its own market. The bare address leads to the market that you last opened, and another square's button to that square's last, played or not. The cloth in your hand and a route that you haven't walked belong to one tab, and go when you reload or leave the market. So does the bolt that you're working on, which starts as the twin. Chalk in an old save is the twin's. Sound is off until you turn it on.

Only a move saves the games, so a tab that just opens or reloads a market never undoes anything. A *move* is an exit, a stride, a change of chalk or a wash. If two tabs both make one at the same instant, even in different markets, one may win and the other be lost.

A tab that was frozen, or at another site, catches up when it returns. For that, the browser also remembers the 200 washed markets that you opened most recently, each until it's played again. They push no played market out, and rubbing out a market's last cross counts as a wash if nothing else is left there. A tab that returns after its market's wash has been forgotten keeps its old game. Nor is a game wiped from the screen for being dropped from the 200 played markets, or for failing to save.

The brief left these open, so they were decided here. Each rival hides one bolt, and everyone knows the list of them. A route can't meet itself. The outer avenues have a stall on only one side, so she never calls there. A lucky guess halves the price too, though the verdict says that it was luck.

So were these, about asking. Each press of "Ask about a stall" is for one question, even if you double-click or double-tap the stall, and "Never mind" or Escape backs out. You can ask while you're choosing a suspect, and keep the suspect. Her answer takes the place of an entry that you'd picked out, even if she names no exit. A stride to a stall that was ruled out counts as a guess, so its verdict names the possible stalls too. Washing the square opens the market afresh, with the twin chosen.

And these, about checking. She doesn't ring a wrong cross that the exits leave in doubt, since you could then cross out every stall and be shown the twin without an exit. The switch can be used during a walk or a question, and while you're choosing a suspect.

## Its rules, and how they're checked

These are **proved,** in site/src/rules:

- **The queen's calls.** She calls at the first avenue of your route that runs between two stalls of which either hides your cloth's color or motif. If there's none, she's silent.
- **Her cries.** Two stalls are named exactly when she cried. They're the two that you were between, and at least one of them hides that color or motif.
- **The notes.** A stall gets a note of silence exactly when you passed between it and another before any cry, and then it has neither that color nor that motif. It gets a note of a cry exactly when she named it and that exit hadn't already cleared it, so a named stall that's to blame always gets one.
- **The deal.** For every seed, each stall hides a different bolt, they're exactly those on the public list, and exactly one is the twin. Which bolts resemble which cloths depends on the square alone.
- **One seed stands for all.** Only the first three bolts on the public list matter. Two markets in one square that hide those at the same stalls have the twin at the same stall, and sound alike: the same route, with the cloth from the same place on her table, gets the same call.
- **Routes.** A route starts at the queen, keeps to the avenues, and never comes to a junction twice. Any step that keeps to that is lawful.
- **Exits.** An exit is accepted exactly when it has one of her cloths and reaches a gate of this square, you have an exit left, and you haven't made your stride. It leaves the earlier exits and the hidden bolts as they were.
- **The stride.** There's one, to any stall of the square, and it leaves the exits and the bolts as they were. The price is exactly halved if that stall has her finest print, and is otherwise unchanged. Before the stride, the game isn't won and unveils no bolts.
- **Chalk.** Drawing a cross, or rubbing it away, changes no other cross. Replacing the twin's chalk changes no look-alike's. What's handed over to be saved has all your crosses, and no others.
- **Zuzu's answer about a stall.** She never rules out the stall that really has the bolt, and never says *must* of another. She says *can't* exactly when no placing with the bolt there fits your exits, and *must* exactly when every other stall is ruled out. (A *placing* gives each telling bolt a stall of its own. It *fits* if every exit would have gone just as it did.)
- **What she backs it with.** A placing that she gives has the bolt at that stall, and fits. The exits that she names rule the bolt out by themselves, and if she names several, no fewer would.
- **The crosses that Zuzu finds.** She finds a cross of yours exactly when the exits show that the bolt must be at that stall. So each one that she finds is really wrong, but she misses a wrong one that the exits leave in doubt. She lists each once, in the order of the bolts.
- **What's remembered.** A played market is dropped only when another takes their number past 200, and it's the first in the save's order. Apart from that, saving one market leaves every other played one as it was, so a wash costs none. Another market's wash is forgotten only when there would be more than 200, and again it's the first. Putting the save in the order that you opened the markets loses, changes and adds no game or wash. That the order is right is only tested.

**Where the proofs stop.** They don't rule out a panic, and they don't cover these:

- **The page.** That's all that it draws and says, including the notes, the rings and Zuzu's words. It's also which cloth, route, exits and chalk it gives the rules, and how a tap becomes a route.
- **Saves and tabs.** That's which moves a save keeps, when it's written, how it's read, and whether a tab keeps up with another.
- **The squares.** The proofs take on trust where the avenues and gates are, which stalls an avenue runs between, whether a route has reached a gate, and how many exits are allowed.
- **The rest of Zuzu's help.** That's her advice, her explanations, and which placing or evidence she picks when several would do. It's also the list of suspects, from which she chalks and the verdict judges your luck, and that the telling bolt that she calls "the twin" is the right one.

These are **checked by the compiler.** No code outside rules/ can read a market's hidden bolts. Outside that folder, only play.stet may make an exit or a stride, replay a save or ask for the unveiled bolts, so a view can't try its luck in a copy of the game. Nor can the page call a function that's added to market.stet, unless package.stet is changed to allow it. And `ledger.record`, which saves the games, can be reached only by an exit, a stride, chalk, the niece's advice or a wash.

These are **checked at run time.** A market's number has to be from 1 to 999999, whether it's typed, in a link or in a save. A saved game is played again through the rules, and any move that they refuse is left out.

These are **only tested:**

- **Every market can be solved within its exits, without luck.** In each square, a test plays the niece's advice against every placing of the first seed's first three bolts: 336 deals in the morning, 1,320 at noon and 1,716 at dusk. Each has to end with just one possible stall. The proof of "One seed stands for all" carries those solutions over to every seed. That the niece herself takes the same course for other seeds is tested on 40 whole games in each square. The promise is from the start of a market, so exits of your own can still leave you guessing, even with her help.
- **Which stalls an avenue runs between.** Every avenue of every square is checked against the blocks that are drawn on either side of it, against a list written by hand, and against the bunting on the page.
- **The deduction** behind the niece and the verdict gives exactly the stalls that could have the twin. After generated exits, it's compared with a search of every deal.
- **Which placing or evidence Zuzu picks.** After generated exits, her answers about a bolt at every stall are compared with a model that deals out whole markets. The ticket's cases are read back from the page.
- **Her explanations.** In generated games, and in eight with rare kinds of reasoning, each step is checked against every placing. The steps have to leave no way out, and to use just the exits that she names. Her wording is checked on an example of each kind.
- **When her answer goes,** what's picked out while it stands, and asking by keyboard and by touch.
- **Checking your chalk.** The ticket's cases are read back from the page, both the rings and the line. So are the switch's keys and touch, when it goes off, that a walk's outcome isn't used before its end, and that checking changes no chalk, exit, cloth, route, answer or price. A ring's color was checked only by eye, and the line's announcement only by its `status` role.
- **A tap on a dot** is accepted exactly when some way to a gate passes it, and takes the shortest. That's compared with a list of all the ways out, from every route of up to six avenues and from generated longer ones.
- **Another tab leaves your cloth, route and suspect alone,** while they can be used. A second tab does each pair of six things, and the first is checked after each.
- **A tab that makes no move undoes none.** An exit, a stride, a cross and a wash are each tried against ten ways of browsing, in a tab that never hears of the move and whose saves arrive last. test/tabs.mjs also makes an exit while a real tab is held still in the middle of its load.
- **A tab that returns** shows its market as it was last left, after six kinds of change. test/tabs.mjs tries a wash on a real tab that's frozen, and on one that Back returns to. A game that was dropped from the 200, or that can't be saved, has to stay on the screen.
- **A walk is in sight.** Two exits, a stride and the verdict are watched in four short windows, with and without reduced motion. An exit is checked at its start and end in 40 windows, on either side of each change of layout. In two, the square has to stay in one place until the walk ends, whether or not she's going to cry.
- **A double click or tap on a question** leaves the page and the save as a single one does, even if it lands on a dot or on a button that has scrolled there. One on "Storm off" presses nothing on the square.
- **Controls aren't hidden.** Her greetings and protests cover none, in five windows. The panel's controls are in sight when Tab reaches them, in five.
- **The site works in a subfolder.** The scripts serve it from one, and fail if the page asks for a file that isn't there, or if the icon doesn't load.
- **The notebook, the stalls' notes and the dye** are read back from the page for eleven exits across the three squares. The trail's end is also checked for every avenue on which she can cry, in each direction and each exit's lane.
- **Every exit's number can be read** while you stand by the queen, and no mark touches a stall's name, its notes or a dot. That's measured in Chromium at two widths, with a game's exits all ending at each avenue and gate in turn, and for 24 mixed games. In the same games, with both look-alikes crossed out everywhere, no such cross touches a name, a note, a number or a dot. Nor would a ring about any bolt's cross at any stall.
- **The page gives nothing else away.** In each square, two markets that sound alike but hide their bolts differently are played side by side. Until the stride has been walked, they have to show the same words and labels. test/secrecy.mjs also compares their whole markup, with every attribute and inline style, and each note that's played, after every click and frame, and asks Zuzu about every telling bolt at every stall. It plays with all of those crossed out, and "Check my chalk" on. That leaves out only the skyline and the harmless bolts' prints, which differ between seeds. Another test checks that a bolt's place on the public list says nothing of its stall. Zuzu is given only that list and the exits, even after the stride, and your chalk when she checks it. Anyone who runs the code can still work the deal out from the seed.
- **Her tune** is played once for each cry, as she cries. It isn't played when she lets you go, and with sound off nothing is.
- **A damaged entry costs no other.** Generated JSON is put among three saved games, which have to be kept. That each square keeps its last market is tested on generated visits near the limit.
- **Links and saved games keep their meaning.** The page opens a fixed saved game in each square, from site/src/saves.json. Other tests pin every junction's number, and the deals of 502 seeds in each square. The deal uses only random calls that Stet keeps the same between releases.
- The rest of what the page draws and says, its gestures, and saving.

## Working on it

It's written in Stet, whose pages are experimental, and it has only been tried in Chromium. It needs Node 22.15 or later.

    stet run --watch       # serves the page, and shows each change that you save
    stet test              # runs the tests, some of them in Chromium
    stet test --scripts    # also runs the scripts in test/, which need `chromium` on the PATH
    stet prove             # proves the claims
    stet release           # writes the site to site/dist

In site/src, rules/ has the game, with no vars or views. play.stet, walk.stet, ledger.stet and address.stet have the page's state, art/ has the drawings, ui/ has the controls, lines.stet has the dialogue, and zuzu.stet puts her answers into words. Links and saved games rely on how a seed is dealt and how junctions are numbered, so changing either changes what they mean, and fails the tests that pin them. proofs/found/ holds searches that `stet prove` saved.

The page uses Stet's look, icons, dialog and toasts. It leaves these parts:

- tabs, since the squares are addresses that Back returns to, and not panels;
- data_table, since the notebook is at most five sentences in a fixed order;
- zoomable, since a drag on the square traces a route;
- tooltips, since the few icon buttons need only a `title`, and shortcuts, since the only keys are Tab, Enter, Space and Escape.
