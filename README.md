# The Walking Banana Garden

A banana stem fruits once and dies, and leaves shoots around its base. In this game you tend a
Rwandan hillside for five years, and choose which shoot succeeds each stem. A shoot's age sets the
date of its bunch, and its direction walks the whole clump toward fresh soil or a crowded neighbor.

Every week a bicycle goes to market, and you try to fill it with 25 kg. Your score is the number of
full loads in 260 weeks. The score to beat is what your niece Keza would have managed alone.

## Starting it

The game is a page of HTML and SVG, written in Stet. You need Stet, and Node 22.15 or later. Run this
in the project's folder, and then open http://127.0.0.1:8080.

    stet run --watch

Stet's pages are experimental, and this one has been tried only in Chromium. It's meant for any window
that's at least 360 × 740, or at least 667 × 330.

## A first game

Everyone starts on the same hillside, so the page will say just what's quoted here. If you've played
before, press **Start over** and then **The same hillside**.

1. The page opens on 7 Jan of year 1, with the clump called Imvura in its panel. It asks "Which shoot
   will succeed 5A?" The card for 6B says "11 Nov, year 1 · about 45 kg" and "+1 full load". Press
   **Choose** on that card.
2. The panel goes on to Igicu, which has a shoot to spare. Press **Move** on 6C. The page offers a
   spot, and says "Soil 83%, crowding 0%. It would fruit on 7 Jan, year 2." Press **Plant here**, and
   then **Choose** on 6A.
3. Umuseke is next, and its 6A says "+2 full loads". Press **Choose** on it. A hint now says "Nothing is
   waiting. Press Grow on, and time will run until the next stem flowers."
4. Press **Grow on**. Time stops on 14 Jan, and Izuba asks "Which shoot will succeed 5C?" Press
   **Choose** on 6B.
5. Press **One week** twice. The bicycle says "Full load", and your score is "1 in 3 weeks".

Go on in the same way for five years. To skip to the end, press **Give her all** and then **Grow on**,
and Keza will make the rest of the choices.

## How to play

**Choose a successor.** A yellow name on the hillside is a clump whose stem has flowered, and the panel
has a card for each of its undecided shoots. **Choose** keeps one and mulches its undecided sisters. You
can also **Keep**, **Move** or **Mulch** them one at a time.

**Aim for the gaps.** The calendar called **the year ahead** shows the loads that are coming. Point at a
shoot's card to see what choosing it would add there, and what it would take from the other bunches.

**Plant more.** The first eleven clumps are too few, so move some spare shoots to open ground.

**Let time pass.** **Grow on** runs time until the next choice, and **One week** plays a single week.
**Undo** takes back your last step. Keza will tend any clump that you give her.

**Mend a short week.** Pick a coming week in the year ahead to see which bunches could be cut for it,
either green or late. If this week's load is only a little short, you can **Top up** from a bunch that
goes on hanging.

**Look back.** The other tabs have the map of **Wanderings**, the calendar of **Market loads**, and each
clump's **Families**. The game is saved in the browser, and its **How to play** button lists the keys.

That's enough to play. The rest of this file gives the [rules of the garden](#how-the-garden-works), the
[details of the page](#how-the-page-works), the known [limits](#limits),
[what's proved](#whats-proved-and-whats-only-tested) and a map of [the code](#the-code).

## How the garden works

These are a game's numbers, and real bananas are slower.

### Stems and clumps

- A stem sends up three shoots if there's room, flowers at 32 weeks and is ripe at 52. Food changes
  the weight of its bunch, up to 56 kg, and never the date. A shoot that's left undecided goes on growing.
- A clump stands where its eldest stem does, and has room for nine. Its food depends on the soil
  within 2.2 m, its neighbors' roots and the season. Roots tire the soil, and rest and mulch restore it.
- A shoot can be moved until it's 16 weeks old, unless it leads its clump, to a spot at least 2 m from
  every living clump. It fruits six weeks late, and its roots take thirty weeks to spread.
- A stem that has flowered can't be mulched.

### Heirs and Keza

- A stem is *settled* if it was kept, has flowered or is its clump's eldest. Any other is *undecided*,
  and is *waiting* once its parent has flowered or gone.
- A stem *can carry on* its clump if it hasn't flowered, and either has had fewer than three shoots or
  has one alive in that clump. An *heir* is a settled sister of the waiting shoots that can carry on.
- Keza takes a settled stem that can carry on for the successor. Without one, she keeps the waiting shoot
  on the best ground among those that can. If none can, any stem that hasn't flowered will do. She mulches
  the other waiting shoots. She never tops up or sets a week, and she honors the weeks that you set.

### Cuts and top-ups

- A stem is cut in its *ripe week*, unless you set another. Once it has flowered, and until it's cut,
  you can set any week from six before that to four after. A week that's been played isn't offered, nor
  one after the last market, except the ripe week itself. Each change is a move, and setting the week
  that it already has is none. The stem stands and eats through the week of its cut.
- A bunch is weighed from what its stem had eaten by the end of its ripe week, or by its cut if that's
  earlier. It then loses 3% for each week early or late, and is rounded down, to no less than 1 kg.
- A *top-up* slices hands off a bunch whose cut could be changed to this week. It takes just the kilos
  that One week would be short of, if that's from 1 to 10. The stem eats as before and keeps its week,
  which you can still change. Its bunch is weighed as above, and then loses all that was taken.
- A bunch gives a top-up only if it can spare it: going by what its stem has eaten so far, it must have
  1 kg left in every week that it could still be cut in.

### The market and the forecast

- Fruit keeps for three market days from its cut, and one more for every two full weeks that it was cut
  early. A top-up's hands keep for three, however green they are.
- The fruit whose last day is soonest is loaded first. What's left after its last day is brewed as beer.
- The year ahead is a forecast. It plays the garden forward with the weeks that you've set, and with Keza
  making the choices that are left, so other choices can change its weights.

## How the page works

### Cards and moving a shoot

- A card says how many full loads its choice would win or lose, however late its shoot is. If that's none,
  a shoot that's ripe after the last market says "only if cut green" if an early cut could reach that
  market, and "after the end" if not.
- If the waiting shoots have an heir, the panel names it. **Mulch the rest** is then Choose on that heir,
  and choosing a card keeps a second one.
- **Move** brings the whole hillside into view, with the words about the spot, Cancel and Plant here. Those
  are in the sky of a large picture, and otherwise beside or below it. The picture shrinks if it must.

### Changing a cut, and topping up

- A flowered stem's line has **Cut on**. Picking a week there shows the weight, the full loads and the
  change in the year ahead, and **Set** makes it so. Doing anything else drops it.
- Picking a coming week in the year ahead stops time, and lists the cuts that could be changed to it, each
  with its own **Set**. The greatest gain comes first, then the heavier bunch, then the stem that sprouted
  first.
- If this week's load is short by 10 kg or less, each bunch in its list also has **Top up**, with the kilos
  taken, the weight left and the full loads, or else says that it's too small. The rows keep the order of
  their cuts.
- Set and Top up close the list and show that clump. Undoing a cut's change or a top-up shows its clump too.
- A week's list always opens on its first bunch, whole, and says **More below** until its last line shows.
  It keeps clear of the calendar if there's room for both, and otherwise covers it.

### The pictures

- A bunch turns brown and spotted once its ripe week has gone by.
- A name on the hillside that would cover another, or a clump's foot, stands aside with a line to its
  clump. On the map, a name goes on clear ground within about 2 m, or else where it hides the least.
- The close-up pulls back to show a whole thicket, and its words keep their size. A tag that has no
  room stands aside, with a line to its stem, and a neighbor's name that has none is left out.
- The year ahead and Market loads list their top-ups, and mark those weeks. Families lists a clump's
  under its tree. Its table counts each bunch once, at the weight that was left for its cut.

### On a phone

- The question and its cards come straight after the hillside, and then the year ahead and the close-up.
  The page scrolls to them if it must: at the start, on a tap of a yellow name, and when a stem flowers.
- In Market loads, a tap on a week that's been played marks its bar, and gives the words that a mouse or the
  keyboard gets as a tooltip. They stay until you pick another week, leave the tab or undo that week.
  **Earlier week** and **Later week** step through the weeks that have been played. None of that is a move.

### Hints and the end of a game

- In the first week, hints lead you through the first choices. After that, one teaches cutting during year 1,
  until you've set a week. Another teaches planting during the first half of that year, until you've moved
  a shoot. The one about planting comes first only while a choice is waiting.
- From 13 May to 1 Jul of year 5, a hint says that it's too late to choose, but not while any undecided
  shoot could be cut in time for the last market.
- If every clump dies, the page says so and gives no more hints. Time can still run, to sell the fruit
  in the shed. The page points to Undo only if there's something to undo.
- After the last market, the list of stems gives only their stages, and none is yellow.

### A save that can't be read

The page says so over a new garden, until you dismiss that or make a move. Dismissing saves nothing, so
a reload tries the save again. The first move puts the old text in the browser's storage, under
"garden.unread".

## Limits

- **The year ahead can show more than One week sends,** since it counts on Keza's thinning. This week's list
  says when that's so, and a top-up counts this week as a load gained even if the year ahead had it full.
- **A shoot that's ripe after the last market has no pin** in the year ahead, even if it can be cut green.
- **A tap doesn't preview a shoot's card** in the year ahead, though it does preview a row in a week's list.
- **A finger gets no tooltips.** So it can't read a stem's own weight in the food bar, and it reads a past
  week in Market loads and not in the year ahead.
- **A starved stem still bears 1 kg.** So on a packed hillside, a thicket can outweigh a thinned clump:
  with 60 clumps, one last year gave 532 kg to 477. Thinning still filled more loads than neglect with
  11, 20, 40 and 60 clumps.
- **A tiny shoot's mulch keeps its rounding.** One of some 20 g or less can return a few grams more than
  it ate, such as 18 g for 16 g. Only a packed hillside has shoots so small.
- **A week's list plays one forecast for each row,** and one for each top-up. In year 5 on a desktop, the
  cuts take about a tenth of a second with 20 tended clumps, a quarter with 20 thickets, and seconds on a
  packed hillside. Eleven top-ups add under a tenth.
- **A name with no room anywhere near is left out,** on the hillside or the map. That takes far more than
  20 clumps. Its plant can still be tapped, and Tab shows its name.
- **A browser that's killed can lose a minute of moves.**
- **A game is saved as its moves,** so a change of rule alters the saved games that it touches. A page
  from before cuts or top-ups can't read a save that has one.

## What's proved, and what's only tested

Stet's prover has checked each rule in this section for every game that could be played, apart from what's
called only tested. A test tries only some games. These gaps apply to all of the rules:

- The proofs are about the game's rules, and not the page. What the page shows, and that each button
  makes the right move, are only tested. So is what fits in a window, at sixteen sizes.
- They don't rule out a move that stops with an error, as it would if a number overflowed or a check
  in the code failed. Whole games of random moves test for that.
- Whatever isn't listed is only tested, such as the dates, the stems' tags, and where and when shoots
  come up.

**No stem yields more than one bunch.** Each stem that's harvested gives exactly one, and then stays
dead. Every living stem is harvested when the week of its cut is played, and at no other time.

**Every shoot traces back to exactly one parent.** The parent came before it, and never changes, even
when the shoot is moved. Following the parents always leads to one of the garden's first stems. Those
have no parent, and are gone before the game begins.

**A clump divides its food by size and stage, so extra shoots always cost food.**

- Each week, a clump's food is shared among its living stems by appetite, rounded down to a milligram.
  Nothing else feeds a stem.
- A stem's appetite is its kilos plus 8, up to 100, times 2, 3 or 4 for its stage.
- On the same ground, a clump finds the same food whatever stems it has.
- So each stem eats less in a week than it would on that ground if any other in its clump were gone.

That's about a week's food, and doesn't promise a heavier harvest from thinning (see "Limits"). How
much food the ground gives, how it tires and what mulch puts back are only tested. So is the weight
of bunch that the food makes, and that food after the ripe week adds nothing to it.

**A stem is cut in the week last set for it, or else when it's ripe.** You can set just the weeks that
"How the garden works" allows, so never more than six early or four late. Nothing else changes a stem's
week, except moving it as a shoot. The bunch loses 3% for each week early or late, rounded as described
there.

**Top up, followed by One week, sends a full load.** A top-up takes just the missing kilos, and changes
nothing else in the garden. No other move makes one, and Keza never does. A stem's top-ups and its cut
add up to its one bunch, with at least a kilo left for the cut in any week that you can set. That the stem
grows as before in the weeks that follow is only tested.

**The market loses nothing.** Each kilo that's cut or sliced off during the game is carried, brewed or
still in the shed. The bicycle is never overloaded, and never goes short while there's fruit in the
shed. Only a load of 25 kg scores. No fruit is carried after its last day. Two things are proved for
a single day's load, and only tested over a whole game: the fruit whose last day is soonest goes first,
and none is brewed early.

**A clump stands where its eldest living stem does.** Every living stem is in a living clump, which has
at most nine. A clump that has died out no longer counts as a neighbor, and blocks no planting.

**A move is taken just when the rules allow it, and does what you asked.** A move that's refused changes
nothing. Keep and Choose keep the stem, and Choose mulches all its undecided sisters. Mulch removes the
stem. Move starts a new clump with it at your spot, to fruit six weeks late. That they mulch no other
undecided shoot by mistake is only tested.

**A settled stem lives until its harvest, unless you mulch that very stem.** So Keza, Choose and Mulch the
rest never take one.

**Keza never takes a clump's last stem that can carry it on,** in the game or in the forecast. It's only
tested that the clump then lives on in her care, which shoots she keeps and mulches, and that she tends
only the clumps that you give her.

**A stem that's named as an heir can carry on its clump.** The heirs of some waiting shoots are just
their settled sisters that can. Finding all the waiting shoots is only tested.

**The forecast misses no settled stem,** and has its bunch in the week of its cut. A week's list has just
the stems whose cut could be changed to it, and just the top-ups that are allowed. The forecast's weights
and loads, the gains on cards and rows, and the rows' order are only tested. So the forecast isn't a promise
(see "Limits").

**A shoot is judged too late for market only if six weeks early would still miss the last one.** So no
stem is, if its cut is or can be set in a week that has a market. That the cards and the hint go by this
judgment is only tested.

**A save brings back the same garden.** A save holds the hillside and your moves, and playing those again
gives exactly the garden that you had, as long as the rules haven't changed. That saves from before a
change, such as top-ups, still play out as they did is only tested, with five games. Saving after each
move, Undo, and following another tab are only tested too.

**Tags and names stay off each other.** This is checked each time that they're laid out: a tag in the
close-up, or a name on the hillside or the map, goes only in a space that's found to be free. It's proved
that no two such spaces overlap. It's only tested that a space is found, that it's near its plant, and that
the words fit in it.

## The code

`stet test` runs the tests, and `stet prove` proves the claims. The code is under site/src, and a file's
tests and styles are beside it, under the same name. A helpers.tests has what its folder's tests share, and
the one in site/src serves the views too.

| Where | What it has |
|-|-|
| rules/ | The game, with no vars or views. All the proofs about the garden are here. |
| rules/family.stet, garden.stet, market.stet | Every stem and bunch, with the three rules of SPEC.md, then what a week does, and then the loads. |
| rules/tending.stet | The moves: when each is allowed, and what it may change. |
| rules/deciding.stet, succession.stet | Which shoots are undecided or waiting, and which stems are heirs. |
| rules/thinning.stet, transplanting.stet, harvesting.stet, topping_up.stet | Choosing and mulching, moving a shoot, a cut's weeks, and top-ups. |
| rules/keza.stet, forecast.stet, diary.stet | Keza's choices, the year ahead, and the saved game. |
| rules/rulebook.stet | The numbers that the claims go by, and why the code has its own. |
| game.stet, selection.stet | The game that's being played, and the clump and the picture that are on show. |
| considering.stet, planting.stet, outlook.stet | The planting, cut or week that's under way, a planting's spot, and the forecasts of what's on offer. |
| app.stet, commands.stet | The whole page, and its keyboard shortcuts. |
| views/ | What's drawn. Both calendars draw a week with load_bar.stet, and hint.stet picks the hint. |

The page uses Stet's look, tabs, dialogs, tooltips, floating, shortcuts, icons, undo, data_table,
tree_view and zoomable. The hillside itself isn't zoomable, since a drag there places a shoot, and the
close-up shows the detail. The calendars are SVG and not data_table, since they're charts. Toasts
were left out because the bicycle and the calendar already show each week's news. A notice is the
look's alert, since it lasts as long as what it reports, and on a phone a toast would cover a card.
A week's list is a floating panel, since a dialog would dim the calendar that it previews, and a popover
needs a button of its own. It isn't a data_table, since it's a few choices in a fixed order. A stem's
week is a plain select, which a phone shows in its own picker.
A tapped week's words are a box under Market loads, since a tooltip goes at the next press, and a floating
panel would hide the bars around it.
The top-ups that were made are a plain list and not a data_table, since each is one short phrase.
