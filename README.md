# The Walking Banana Garden

A banana stem fruits once and dies, and leaves shoots around its base. In this game you tend a
Rwandan hillside for five years, and choose which shoot succeeds each stem. A shoot's age sets the
date of its bunch, and its direction walks the whole clump toward fresh soil or a crowded neighbor.
Every week a bicycle goes to market, and you try to fill it with 25 kg.

It's a page of HTML and SVG, written in Stet. Stet's pages are experimental, and this one has been
tried only in Chromium.

    stet run --watch    # serves it at http://127.0.0.1:8080, with Node 22.15 or later
    stet test
    stet prove

## How to play

- A yellow name is a clump whose stem has flowered. **Choose** one of its shoots, which mulches
  the undecided sisters. Or **Keep**, **Move** and **Mulch** them one at a time.
- Pointing at a shoot's card shows what it would add to **the year ahead**. Aim for the gaps.
- **Grow on** runs time until the next choice. The first eleven clumps are too few, so move some
  spare shoots to open ground.
- Your niece **Keza** will tend any clump that you give her. Her score alone is the one to beat.
- The other tabs have the map of **Wanderings**, the calendar of **Market loads**, and each clump's
  **Families**. The game is saved in the browser, and "How to play" lists the keys.

## How the garden works

These are a game's numbers, and real bananas are slower.

- A stem sends up three shoots, flowers at 32 weeks and is harvested at 52. Food changes the weight
  of its bunch, up to 56 kg, and never the date. A shoot that's left undecided goes on growing.
- A clump stands where its eldest stem does, and has room for nine. Its food depends on the soil
  within 2.2 m, its neighbors' roots and the season. Roots tire the soil, and rest and mulch restore it.
- A shoot can be moved until it's 16 weeks old, to a spot at least 2 m from every clump. It fruits
  six weeks late, and its roots take thirty weeks to spread. A stem that has flowered can't be mulched.
- Fruit keeps for three market days, and the ripest is loaded first. The rest is brewed as beer.
- The forecast plays the garden forward with Keza making the open choices, so other choices can
  change its weights.

## The rules, and what's proved

The proofs cover calls that return, so they say nothing of numbers so large that they overflow.

**No stem yields more than one bunch.** It's proved that no two bunches come from the same stem,
that a stem which has yielded is dead and stays dead, and that a harvest takes a bunch from each
living stem that's due and touches no other.

**A clump divides its food by size and stage, so extra shoots always cost.** It's proved that
feeding a clump gives each of its living stems its appetite's fraction of the food, rounded down to
a milligram, and gives other stems nothing. The shares lose under a milligram each. A larger or
later stem is never less hungry. Of the same food, every stem would get strictly more if any other
in its clump were gone. How much food the soil gives, that each clump is fed once a week, and that
mulch returns less than a shoot ate are only tested.

**Every shoot traces back to exactly one parent.** It's proved that every stem but the founders
has one parent, which came before it and never changes, even when the shoot is moved, and that a
traced line follows those parents to a founder. It's only tested that the founders are gone before
the game begins.

**The market loses nothing.** It's proved that the bicycle is never overloaded, that it never goes
short while there's fruit in the shed, and that each kilo that's cut is carried, brewed or still
there. The three days that fruit keeps are tested against a plain model.

Everything else is only tested: the ages of each stage, a bunch's weight, the soil, where and when
shoots come up, which moves are allowed, Keza, the forecast, saving, Undo, and all that the page shows.

## The code

| Where | What it has |
|-|-|
| site/src/rules/ | The game, with no vars or views. family.stet keeps the three rules, and market.stet the loads |
| site/src/*.stet | The page's state: the game, the selection, a move in progress and the forecasts |
| site/src/views/ | What's drawn, each with its own styles |

The page uses Stet's look, tabs, dialogs, tooltips, shortcuts, icons, undo, data_table, tree_view
and zoomable. The hillside itself isn't zoomable, since a drag there places a shoot, and the
close-up shows the detail. The calendars are SVG and not data_table, since they're charts. Toasts
were left out because the bicycle and the calendar already show each week's news.
