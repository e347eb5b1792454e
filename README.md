# The Walking Banana Garden

A banana stem fruits once and dies, and leaves shoots around its base. In this game you tend a
Rwandan hillside for five years, and choose which shoot succeeds each stem. A shoot's age sets the
date of its bunch, and its direction walks the whole clump toward fresh soil or a crowded neighbor.
Every week a bicycle goes to market, and you try to fill it with 25 kg.

It's a page of HTML and SVG, written in Stet. Stet's pages are experimental, and this one has been
tried only in Chromium.

    stet run --watch    # serves it at http://127.0.0.1:8080, with Node 22.15 or later
    stet test
    stet prove

## An open question

**May a top-up take more than a small bunch can spare?** The ticket for top-ups doesn't say. A bunch
weighs at least 1 kg, and the market gets no kilo that a stem didn't bear, so for now it may not. The
rule is under "How the garden works". It mostly touches thickets and packed hillsides.

## How to play

- A yellow name is a clump whose stem has flowered. **Choose** one of its shoots, which mulches
  the undecided sisters. Or **Keep**, **Move** and **Mulch** them one at a time.
- If the waiting shoots have a settled sister that can carry on, the panel names it as the heir.
  **Mulch the rest** is then Choose on that heir, and choosing a card keeps a second one.
- Pointing at a shoot's card shows what choosing it would add to **the year ahead**, and what it
  would take from the other bunches. Aim for the gaps.
- A flowered stem's line has **Cut on**, to cut its bunch green or let it hang. Picking a week there
  shows the weight, the full loads and the change in the year ahead, and **Set** makes it so. Doing
  anything else drops it. Undo shows the clump whose week came back.
- Picking a coming week in the year ahead stops time, and lists the cuts that could be changed to it:
  the greatest gain first, then the heavier bunch, then the stem that sprouted first. **Set** closes
  the list and shows that clump. A hint teaches this in year 1, until you've set a week. While a choice
  is waiting, the hint about planting comes first.
- If this week's load is short by 10 kg or less, each bunch in its list also has **Top up**, with the kilos
  taken, the weight left and the full loads. The rows keep the order of their cuts. Top up closes the
  list and shows that clump, and so does its Undo show the clump.
- The year ahead and Market loads list their top-ups, and mark those weeks. Families lists a clump's
  under its tree. Its table counts each bunch once, at the weight that was left for its cut.
- A bunch turns brown and spotted once its ripe week has gone by.
- **Grow on** runs time until the next choice. The first eleven clumps are too few, so move some
  spare shoots to open ground.
- Your niece **Keza** will tend any clump that you give her. Her score alone is the one to beat.
- If every clump dies, the page says so and gives no more hints. Time can still run, to sell the fruit
  in the shed. It points to Undo only if there's something to undo.
- After the last market, the list of stems gives only their stages, and none is yellow.
- The close-up pulls back to show a whole thicket, and its words keep their size. A tag that has no
  room stands aside, with a line to its stem, and a neighbor's name that has none is left out.
- A name on the hillside that would cover another, or a clump's foot, stands aside with a line to its
  clump. On the map, a name goes on clear ground within about 2 m, or else where it hides the least.
- The other tabs have the map of **Wanderings**, the calendar of **Market loads**, and each clump's
  **Families**. The game is saved in the browser, and "How to play" lists the keys.
- On a phone, the question and its cards come straight after the hillside, and then the year ahead
  and the close-up. The page scrolls to them if it must: at the start, on a tap of a yellow name, and
  when a stem flowers.
- If a save can't be read, the page says so over a new garden, until you dismiss that or make a move.
  Dismissing saves nothing, so a reload tries the save again. The first move puts the old text under
  "garden.unread". A browser that's killed can lose a minute of moves.

## How the garden works

These are a game's numbers, and real bananas are slower.

- A stem sends up three shoots if there's room, flowers at 32 weeks and is ripe at 52. Food changes
  the weight of its bunch, up to 56 kg, and never the date. A shoot that's left undecided goes on growing.
- A stem is cut in its *ripe week*, unless you set another. Once it has flowered, and until it's cut,
  you can set any week from six before that to four after. A week that's been played isn't offered, nor
  one after the last market, except the ripe week itself. Each change is a move, and setting the week
  that it already has is none. The stem stands and eats through the week of its cut.
- A bunch is weighed from what its stem had eaten by the end of its ripe week, or by its cut if that's
  earlier. It then loses 3% for each week early or late, and is rounded down, to no less than 1 kg.
- A *top-up* slices hands off a bunch whose cut could be changed to this week. It takes just the kilos
  that One week would be short of, if that's from 1 to 10. They keep three market days, however green
  they are. The stem eats as before and keeps its week, which you can still change. Its bunch is weighed
  as above, and then loses all that was taken. Keza never tops up.
- A bunch gives a top-up only if it can spare it: going by what its stem has eaten so far, it must have
  1 kg left in every week that it could still be cut in. Otherwise its row says that it's too small.
- A clump stands where its eldest stem does, and has room for nine. Its food depends on the soil
  within 2.2 m, its neighbors' roots and the season. Roots tire the soil, and rest and mulch restore it.
- A shoot can be moved until it's 16 weeks old, unless it leads its clump, to a spot at least 2 m from
  every living clump. It fruits six weeks late, and its roots take thirty weeks to spread. A stem that
  has flowered can't be mulched.
- A stem *can carry on* its clump if it hasn't flowered, and either has had fewer than three shoots or
  has one alive in that clump. Keza takes a settled stem that can for the successor. Without one, she
  keeps the waiting shoot on the best ground among those that can. If none can, any stem that hasn't
  flowered will do. She mulches the other waiting shoots. She never sets a week, and honors yours.
- Fruit keeps for three market days from its cut, and one more for every two full weeks that it was cut
  early. The fruit whose last day is soonest is loaded first. What's left after its last day is brewed
  as beer.
- The forecast plays the garden forward with the weeks that you've set, and with Keza making the open
  choices, so other choices can change its weights. So One week can send less than the year ahead shows.
  This week's list says when that's so, and a top-up counts this week as a load gained even if the year
  ahead had it full.

## Limits

- **A starved stem still bears 1 kg.** So on a packed hillside, a thicket can outweigh a thinned clump:
  with 60 clumps, one last year gave 532 kg to 477. Thinning still filled more loads than neglect with
  11, 20, 40 and 60 clumps.
- **A tiny shoot's mulch keeps its rounding.** One of some 20 g or less can return a few grams more than
  it ate, such as 18 g for 16 g. Only a packed hillside has shoots so small.
- **A week's list plays one forecast for each row,** and one for each top-up. In year 5 on a desktop, the
  cuts take about a tenth of a second with 20 tended clumps, a quarter with 20 thickets, and seconds on a
  packed hillside. Eleven top-ups add under a tenth.
- **A name with no room anywhere near is left out,** on the hillside or the map. That takes far more than
  20 clumps. Its plant can still be tapped, and Tab shows its name.
- **A game is saved as its moves,** so a change of rule alters the saved games that it touches. A page
  from before cuts or top-ups can't read a save that has one.

## The rules, and what's proved

The proofs cover calls that return, so they say nothing of a panic, or of numbers so large that they
overflow. That a move never panics is only tested, with whole games of random moves. No proof says
what the page draws.

**No stem yields more than one bunch.** It's proved that no two bunches come from the same stem,
that a stem which has yielded is dead and stays dead, and that each harvested stem has its bunch. A
week harvests each living stem whose cut is in that week and no other, no other move harvests any, and
no cut is ever missed.

**Top up, followed by One week, sends a full load.** That's proved, from the two moves to the kilos that
are carried. It's also proved that a top-up takes just the missing kilos and changes nothing else in the
garden, that it's offered just when the rules above say, and that no other move makes one, nor Keza.
A stem's top-ups and its cut are proved to add up to its one bunch, with at least a kilo left in any week
that can be set. That the stem goes on eating and ripening as it would have is also tested over many
weeks, against a garden with no top-ups. That a game with none plays out as before is only tested.

**A stem is cut in the week last set for it, or else when it's ripe.** It's proved that just the weeks
in the rules above are offered and taken, so never more than six early or four late. It's proved that
nothing else changes a stem's week, not even Keza, except moving it as a shoot. The 3% a week and its
rounding are proved, and so is that food after the ripe week is counted apart. The weight that they
start from is tested against a plain model.

**A clump divides its food by size and stage, so extra shoots always cost.** It's proved that:

- Each week, every living stem eats its appetite's fraction of its clump's food, once, rounded down
  to a milligram. No other move changes what a stem has eaten, and a new shoot has eaten nothing.
- Appetite is 2, 3 or 4 by stage, times the stem's kilos plus 8, and that sum stops at 100. So a
  stem that's as large and as far along as another is never less hungry.
- A clump's food is what its ground gives, for the season and the strength of its roots. On the same
  ground, it's the same whatever stems the clump has.
- So each stem eats strictly less in a week than it would if any other in its clump were gone. That
  compares two clumps on the same spot and soil. Mulching also feeds the soil, and mulching the eldest
  moves the clump.

How much the ground gives and how it tires are tested against a plain model, and the figures for the
seasons and for new roots by examples. That mulch returns less than a shoot ate is tested from 50 g
to 40 kg.

**Every shoot traces back to exactly one parent.** It's proved that every stem but the founders
has one parent, which came before it and never changes, even when the shoot is moved, and that a
traced line follows those parents to a founder. The founders are all gone before the game begins.

**A clump stands on its eldest stem, and leaves nothing when it dies.** It's proved that after every
move, each living stem is in a living clump of at most nine, and each living clump stands where its
eldest stem does. A clump that has died out isn't counted among those whose roots share and tire the
soil, and it blocks no planting.

**Keza, Choose and Mulch the rest spare a settled stem,** which is one that was kept, has flowered or
leads its clump. It's proved that such a stem lives until its harvest unless the player mulches that
very stem, and that the forecast has a bunch for it in the week of its cut. Choose is proved to mulch
every undecided sister. Which other undecided shoots go, which one Keza keeps, the forecast's weights
and loads, the gain on a shoot's card, and that Mulch the rest plays Choose are only tested.
It's proved that a week's list has just the stems whose cut could be changed to it, and that the top-ups
found for it are just those allowed. Their order, weights and gains are only tested.

**Keza never takes a clump's last stem that can carry it on.** It's proved that a clump which has such
a stem before her turn has one after it, in the game and in the forecast. That the clump then lives on
in her care is only tested. It's also proved that the heirs which are found for some waiting shoots are
just their settled sisters that can carry on. That no waiting shoot is overlooked is only tested.

**A move is taken just when the rules allow it.** That's proved, and so is that a refused move changes
nothing. The steps that keep, mulch, move and sprout a stem, and set its cut, are each proved to change
nothing else in any stem. It's also proved that a move does what was asked: the stem ends up settled, or mulched, or
leading a new clump at the given spot, six weeks late, or set for the given week. That it touches no other undecided shoot, and
that the right mulch reaches the soil, are only tested.

**The garden is always what its diary replays to.** The page keeps the two in one value, for which
that's proved, whatever a handler does. It's also proved that a diary reads back from its JSON. That
the page saves after each move, Undo, and following another tab are only tested. No claim stops a
change of rule from altering old saves, and five games are tested for that.

**The market loses nothing.** It's proved that the bicycle is never overloaded, that it never goes
short while there's fruit in the shed, that each kilo that's cut or sliced off is carried, brewed or still
there, and that only a load of 25 kg counts as full. It's also proved that a day's beer is never more
than the fruit whose last day it is, and that the shed holds only fruit whose last day is still to come,
so none is carried late. That the soonest is loaded first is proved for one day's load, and the whole
calendar is tested against a plain model.

**The close-up's tags stay off each other.** It's proved that each stem's tag gets a place inside the
picture, and that no two of those overlap. That there's always room, that a tag is near its stem, and
that the neighbors' names fit as they're drawn are only tested.

**Names on the hillside and the map stay off each other.** It's proved that the rooms which they're
given are inside the picture, and that no two overlap. That each gets one, that it's near its clump and
off the trails, and that the words fit in it are only tested.

Everything else is only tested, such as where and when shoots come up, the calendar, the tags' text,
and all that the page shows. A function's plain `require` lines and a type's `where` are checked as the
game runs, wherever they aren't proved.

## The code

| Where | What it has |
|-|-|
| site/src/rules/ | The game, with no vars or views. family.stet keeps the three rules, garden.stet the week, tending.stet the moves, diary.stet the saved game, and market.stet the loads |
| site/src/*.stet | The page's state: the game, the selection, a move or a cut in progress, and the forecasts |
| site/src/views/ | What's drawn, each with its own styles |

The page uses Stet's look, tabs, dialogs, tooltips, floating, shortcuts, icons, undo, data_table,
tree_view and zoomable. The hillside itself isn't zoomable, since a drag there places a shoot, and the
close-up shows the detail. The calendars are SVG and not data_table, since they're charts. Toasts
were left out because the bicycle and the calendar already show each week's news. A notice is the
look's alert, since it lasts as long as what it reports, and on a phone a toast would cover a card.
A week's list is a floating panel, since a dialog would dim the calendar that it previews, and a popover
needs a button of its own. It isn't a data_table, since it's a few choices in a fixed order. A stem's
week is a plain select, which a phone shows in its own picker.
The top-ups that were made are a plain list and not a data_table, since each is one short phrase.
