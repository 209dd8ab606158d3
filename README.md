# The Grand Walk Away

A game of deduction in a watercolor cloth market. You want Nana Victoire's finest wax print for a wedding, and one of her rivals hides its twin. Storm off a few times, listen for when she calls you back, and then stride to the stall that you suspect. If you're right, she halves her price.

## Playing

1. **Pick up a cloth.** The panel lists every bolt that the rivals hide, and which of them share your cloth's color or motif.
2. **Trace a route to a gate,** by tapping the dots, dragging along them, or using Tab and Enter. A far dot is reached by the shortest way, and an earlier one cuts the route back.
3. **Storm off.** Your dye stops where she cried out, and each stall that you passed between gets a note of her silence or her cry. Tap a stall to chalk it out.
4. **Stride to a stall.** You get one try, and it doesn't use an exit.

If you're stuck, ask your niece. She knows only what you do. She replaces your chalk with what really follows, and draws an exit to try.

| Square | Stalls | Her cloths | Bolts like the twin | Exits allowed | Most that the niece needs |
|-|-|-|-|-|-|
| Morning | 8 | 3 | 1 | 3 | 2 |
| Noon | 12 | 5 | 2 | 4 | 4 |
| Dusk | 13 | 4 | 2 | 5 | 5 |

A market's number is its seed, and its address, such as `#noon-12`, gives a friend the same one. The browser remembers your last 200 markets. Sound is off until you turn it on.

The brief left these open, so they were decided here. Each rival hides one bolt, and everyone knows the list of them. A route can't meet itself. The outer avenues have a stall on only one side, so she never calls there. A lucky guess halves the price too, though the verdict says that it was luck.

## Its rules, and how they're checked

These are **proved,** in site/src/rules:

- She calls at the first avenue of your route that runs between two stalls of which either hides your cloth's color or motif. If there's none, she's silent. Which stalls an avenue runs between is only tested.
- A stall that's noted as passed in silence has neither that color nor that motif.
- A route starts at the queen, keeps to the avenues, and never comes to a junction twice.
- An exit is accepted exactly when it has one of her cloths and reaches a gate of this square, you have an exit left, and you haven't made your stride. It leaves the earlier exits and the hidden bolts as they were.
- The hidden bolts are exactly those on the public list.
- There's one stride. The price is exactly halved if that stall has her finest print, and is otherwise unchanged.

These are **only tested:**

- **Every market can be solved within its exits, without luck.** In each square, a test plays the niece's advice against every placing of the bolts that any cloth resembles: 336 deals in the morning, 1,320 at noon and 1,716 at dusk. Each has to end with just one possible stall. That uses one seed's prints, and another test checks, on generated seeds, that the seed never changes which bolts resemble which cloths. The promise is from the start of a market, so wasted exits can still leave you guessing.
- Exactly one stall has the twin, and the deduction behind the niece and the verdict never rules it out.
- All that the page draws and says, its gestures, and saving. The page tests read back the notebook, the dye, the stalls' notes and the price. No test listens to the sound.

## Working on it

It's written in Stet, whose pages are experimental, and it has only been tried in Chromium. It needs Node 22.15 or later.

    stet run --watch    # serves the page, and shows each change that you save
    stet test           # runs the tests, some of them in Chromium
    stet prove          # proves the claims
    stet release        # writes the site to site/dist

In site/src, rules/ has the game, with no vars or views. play.stet, walk.stet, ledger.stet and address.stet have the page's state, art/ has the drawings, ui/ has the controls, and lines.stet has the dialogue. Links and saved games rely on how a seed is dealt and how junctions are numbered, so changing either changes what they mean.

The page uses Stet's look, icons, dialog and toasts. It leaves these parts:

- tabs, since the squares are addresses that Back returns to, and not panels;
- data_table, since the notebook is at most five sentences in a fixed order;
- zoomable, since a drag on the square traces a route;
- tooltips, since the few icon buttons need only a `title`, and shortcuts, since the only keys are Tab and Enter.
