# The Grand Walk Away

This is a game of deduction in a watercolor cloth market, played on a web page. You want Nana Victoire's finest wax print for a wedding, and one of her rivals hides its twin. You pick up one of her cloths and storm off, and she cries out when you first pass between two stalls of which either hides that color or motif. After a few such exits, you stride to the stall that you suspect. If you're right, she halves her price.

## Running it

You need Stet, and Node 22.15 or later. Run this, and open the address that it prints:

    stet run --watch

Stet's pages are experimental, and the game has only been tried in Chromium.

### A short game

1. Press **Noon**, which opens market No. 1 if you haven't played before. She wants 86,000 francs for her scarlet fans.
2. Pick up the **violet fans**. The panel says that she'll cry at the twin, and at emerald fans.
3. Tap the dot straight below the queen, just past Bisi and Coco, and then the dot in **Kola Gate**. Press **An outrage! Storm off**. The notebook says "Silent at Bisi, Coco. Then cried between Bisi and Fatou." She was silent at Bisi, so Fatou has the twin or emerald fans.
4. Pick up the **scarlet suns**, for which she'll cry at the twin and at scarlet cowries. Storm off by the same route, and the notebook says the same again. Only the twin explains both cries.
5. Press **I know who has the twin**, tap Fatou's stall, and press **Stride to Fatou**.

The verdict is "She salutes you as an equal", and the price is 43,000 francs. It adds, "You left nothing to luck, and used 2 of your 5 exits."

## The rules

SPEC.md has the idea of the game, and these are the rules that it leaves open.

### Markets

Each rival hides one bolt, and the panel lists them all, with those that share your cloth's color or motif picked out. The *telling bolts* are the twin and then its look-alikes, which are the only others that can make her cry.

| Square | Stalls | Her cloths | Look-alikes | Exits allowed | Most that your niece needs |
|-|-|-|-|-|-|
| Morning | 8 | 3 | 1 | 3 | 2 |
| Noon | 12 | 5 | 2 | 5 | 4 |
| Dusk | 13 | 4 | 2 | 5 | 5 |

A market's number is its seed, from 1 to 999999, and its address, such as `#noon-12`, gives a friend the same one. The bare address leads to the market that you last opened, and so does a link that names no market, with a message. Another square's button leads to the last that you opened there, played or not.

### Exits

A route runs along the avenues from the queen to a gate, and can't meet itself. You trace it by tapping the dots, dragging along them, or using Tab and Enter. A far dot is reached by the shortest way that can still get out, and an earlier one cuts the route back. She never cries on an outer avenue, which has a stall on only one side.

Your dye stops where she cried, under a mark with the numbers of all the exits that ended there. Each stall that you passed between gets a note of her silence or her cry. The notebook tells her silences and then her cry, and a tap on an entry picks out its dye and number.

### Chalk

You *work on* one telling bolt at a time, starting with the twin. A tap on a stall crosses that bolt out there, or rubs the cross away. A look-alike's cross is on the stall's roof, in its own color and with its motif. All chalk shows until the stride.

### Your niece

Zuzu knows only the list of bolts and the exits that you've seen to the end. Her help is free, and her advice and answers never go by your chalk.

**Ask your niece** replaces the twin's chalk with what really follows, and gives you a cloth and a route to try if you need another exit and have one.

**Ask about a stall** has her say whether the next stall that you tap could hide the bolt that you're working on. Each press is for one question, even if you double-click or double-tap the stall, and "Never mind" or Escape backs out. You can ask at any time but during a walk. A suspect that you've chosen is kept, and after the stride she answers as she would have just before it.

- If the stall could hide it, she gives the first placing, by rivals' names, that has it there and fits. A *placing* gives each telling bolt a stall of its own, and it *fits* if every exit would have gone just as it did. If no other stall could hide it, she says that it *must* be there.
- If it couldn't, she names her evidence and explains it. That's the earliest exit whose silence at that stall rules the bolt out. Failing that, it's the fewest exits that rule it out by themselves, and the earliest of those that tie.
- While her answer stands, the stall is marked, and her evidence, if any, is picked out in place of your own entry. The answer goes when you dismiss it, work on another bolt, pick out an entry, ask for advice or leave the market, or when the exits or the stride change in any tab.

**Check my chalk** has her ring in red each cross, for any telling bolt, at a stall where that bolt *must* be. A cross with no ring may yet be wrong, since otherwise you could cross out every stall and be shown the twin. A line under the switch names the ringed crosses, the twin's first, or says that there are none, and a screen reader is told when it changes. The rings and the line follow the game, whichever tab changes it. The switch changes nothing else, and works at any time until the stride, when it goes.

### The stride and the verdict

You get one stride, and it doesn't use an exit. A lucky guess halves the price too, though the verdict says that it was luck. After any guess, the verdict names the stalls that could still have had the twin. If yours had been ruled out, it also gives Zuzu's evidence and explanation.

The verdict leads on to the next market that you haven't finished, and after a win also to the harder square. Or you can *wash* the square, which opens the same market afresh.

### Saves and tabs

The browser saves a market's exits, stride and chalk, and its tabs share them. Your cloth, an unwalked route, your suspect, the bolt that you're working on and the checking switch belong to one tab. They start afresh whenever it opens or reloads a market, and another tab's moves leave them alone for as long as they can be used.

- Only a *move* saves the games, and that's an exit, a stride, a change of chalk or a wash. So a tab that just opens a market undoes nothing. If two tabs move at the same instant, even in different markets, one move may be lost.
- A market is *played* while it has an exit, a stride or a cross. It's *wiped* from when a wash, or rubbing out its last cross, leaves it with none, until it's played again. The browser remembers the 200 played markets that you opened most recently, and apart from those the 200 wiped ones. A market that's only opened pushes none out.
- A tab that was frozen, or at another site, catches up when it returns, but keeps its old game if the wipe has been forgotten. A game also stays on the screen if it's dropped from the 200, or can't be saved.
- A saved game is played again through the rules, and whatever they refuse is left out. An entry that can't be read costs only its own market, and chalk that names no bolt is the twin's.

### The window and sound

As a walk begins and as it ends, the page scrolls just enough to show the whole square and what's said, and after the stride the verdict's heading. A short window has the square drawn smaller, to fit. The controls are beside the square in a window that's over 900 pixels wide, or that's at least 544 wide and wider than it's tall. Sound is off until you turn it on. Her tune then plays once for each cry, as she cries, and never when she lets you go.

## What is proved

The claims in site/src/rules prove these for every input, though they don't rule out a panic. They take on trust where each square's avenues and gates are, which stalls an avenue runs between, whether a route has reached a gate, and how many exits are allowed.

- **Her calls.** She cries at the first avenue that runs between two stalls of which either hides your cloth's color or motif, and those are the two that are named. If there's no such avenue, she's silent and none is named.
- **The notes.** A stall gets a note of silence exactly when you passed between it and another before any cry, and then it has neither that color nor that motif. It gets a note of a cry exactly when she named it and that exit hadn't already cleared it.
- **The deal.** The stalls hide exactly the listed bolts, which all differ, and exactly one is the twin. Which bolts resemble which cloths depends on the square alone.
- **One seed stands for all.** Two markets in a square that hide the list's first three bolts at the same stalls have the twin at the same stall. They also give the same call for the same route, with the cloth from the same place on her table.
- **Routes and exits.** A route starts at the queen, and takes any step that keeps to the avenues and comes to a new junction, and no other. An exit is accepted exactly when it has one of her cloths and reaches a gate, you have an exit left, and you haven't made your stride. It changes no earlier exit and no bolt.
- **The stride.** There's one, to any stall, and it changes no exit and no bolt. The price is halved exactly when that stall has the twin. Until then, the game isn't won and unveils no bolts.
- **Chalk.** Drawing or rubbing out a cross changes no other, and replacing the twin's chalk changes no look-alike's. What's handed over to be saved has just your crosses.
- **Zuzu's answers.** She says *can't* exactly when no placing with the bolt there fits, and *must* exactly when every other stall is ruled out. She never rules out the stall that has the bolt, or says *must* of another. A placing that she gives has the bolt there and fits. The exits that she names rule it out by themselves, and if she names several, no fewer would.
- **Her rings.** She finds a cross exactly when the bolt must be at that stall, so each that she finds is really wrong. She lists each once, in the order of the bolts.
- **What's remembered.** Putting the save in order loses, changes and adds no game or wipe. Adding a move to it drops a played market only if the move takes their number past 200, and a wiped one only if there would be more than 200. The one that's dropped is the first of its kind, and the rest stay as they were.

The compiler also checks who may do what. No code outside rules/ can read the hidden bolts, or call a new function of market.stet unless package.stet allows it. Outside that folder, only play.stet may make an exit or a stride, replay a save or unveil the bolts. Only an exit, a stride, chalk, Zuzu's advice or a wash can reach `ledger.record`, which saves the games.

## What is only tested

- **Every market can be solved within its exits, without luck.** A test plays Zuzu's advice against every placing of the first three bolts in each square's first market, and "One seed stands for all" carries those solutions over. That she takes the same course in other markets is tested on a sample. The promise is from a market's start, so exits of your own can still leave you guessing.
- **The squares** are checked against their drawings, and against lists written by hand. Where a tap on a dot leads is compared with a list of all the ways out.
- **The rest of Zuzu's help** is compared with searches of every deal. That's the suspects, by which she chalks and the verdict judges your luck, which bolt she takes for the twin, which placing or evidence she picks, and each step of her explanations.
- **The page** is read back by tests. That's all that it draws, says and plays, which cloth, route, exits and chalk it gives the rules, and how it answers the mouse, touch and keys. They also check that walks and controls are in sight, that marks can be read, and that the site works in a subfolder. A ring's color was checked only by eye, and no screen reader has been tried.
- **The page gives nothing else away.** Markets that sound alike but hide their bolts differently are played side by side. Their markup and sound have to match until the stride has been walked, but for the skyline and the harmless bolts' prints. A bolt's place on the list says nothing of its stall. Anyone who runs the code can still work the deal out from the seed.
- **Saves and tabs** are tried with damaged saves, full storage, and tabs that are late or away. That covers when a save is written, how it's read, which exits it keeps, the order of its markets, which one was last, and what a tab keeps of its own.
- **Links and saved games keep their meaning.** Tests pin some saved games, the stored form, the junctions' numbers and a sample of the deals. Changing how a seed is dealt, or how junctions are numbered, would break people's links and saves.

## Working on it

    stet test              # runs the tests, some of them in Chromium
    stet test --scripts    # also runs the scripts in test/, which need `chromium` on the PATH
    stet prove             # proves the claims, and keeps its long searches in proofs/found/
    stet release           # writes the site to site/dist

The code is in site/src, with each file's tests and styles beside it. steps.tests has the helpers that page tests share.

| Where | What it has |
|-|-|
| rules/ | The game, Zuzu's reasoning and the save's contents, with no vars or views |
| play.stet, walk.stet | The game on the screen and its moves, and the performance of a walk |
| tab/ | What belongs to one tab |
| ledger.stet, address.stet | The browser's storage and its address |
| app.stet, app.css | The page, and its layouts |
| ui/, art/, sound.stet | The controls, the drawings and the music |
| lines.stet, zuzu.stet, names.stet | The dialogue, Zuzu's answers in words, and the names in them |

The page uses Stet's look, icons, dialog and toasts. It leaves out these parts:

- It has no tabs widget, since the squares are addresses that Back returns to.
- It has no data_table, since the notebook is at most five entries in a fixed order.
- It has no zoomable, since a drag on the square traces a route.
- It has no tooltips or shortcuts, since the few icon buttons need only a `title`, and the only keys are Tab, Enter, Space and Escape.
