# Reviews

## 9 January 2027, at 33fe714

I read the rules and the views, and played the built page in Chromium: three whole games with 45 top-ups,
checked against a separate model of the shed, and 2,250 random presses from five saves. I tried double
clicks and taps, the keyboard, two tabs, an old page beside a new one, Start over and Undo, full storage,
a killed browser, and phones both ways up. I gave Keza 8,448 neglected clumps that could go on, on twelve
hillsides, and none died. No proved rule broke, nothing panicked, and the kilos and scores added up.
The slowest step was a week's list with 70 thickets, at 5 seconds.

### Bugs

Both are on a phone that's held sideways, seen with touch emulation. Upright, at 360 × 740, both work.

1. **After Move, there's no way in sight to plant the shoot.**
   - Input: a new game at 844 × 340. Tap Move on Imvura's 6A.
   - Right: Plant here and Cancel are in view, or a swipe reaches them. Moving a shoot is one of the
     spec's three choices, and a phone has no Enter or Escape.
   - Seen: the hillside fills the screen. Plant here, Cancel and the words about the spot are wholly above
     its top edge, and swiping the hillside doesn't scroll. At 844 × 390, 7 px of Plant here show. A swipe
     that starts on the bar of buttons does scroll, but nothing suggests it.
2. **A week's list can open with none of its bunches showing, so it seems to offer no top-up.**
   - Input: at 844 × 340, give Keza all eleven clumps and press One week 42 times. Scroll until the year
     ahead is wholly in view, with its top 90 px down the screen. Tap 28 Oct.
   - Right: the three bunches, each with Set and Top up, as in the ticket's case 1. The ticket says that
     it works on a phone.
   - Seen: the title, "20 kg goes to market as things stand", and Earlier week, Later week and Close.
     The rows get 0 px, and nothing shows that there are any. With the top 60 to 120 px down, they get
     10 px at most. They also fall to 0 px at 740 × 360 and 667 × 331, and to 10 px at 844 × 390.
     Dragging the calendar upward brings them back, and dragging the page below it closes the list.

### For the owner to decide

README.md names each of these gaps. All are on the first hillside.

- **The year ahead can promise a full load this week that One week doesn't send.** Without Keza, press
  One week 39 times, pick 7 Oct and Set Ubuki's 5C. Its line says about 25 kg, and the year ahead shows
  25 kg to market. One week sends 24, and scores nothing. Only opening that week's list again would tell
  you. Should this week's bar show what One week would send?
- **A top-up is refused from a bunch that would have covered it.** Give Keza all, press One week 147
  times, and pick 4 Nov of year 3. Isaro's 10B is "too small to spare 6 kg", though its row gives 7 kg
  if it's cut now, and its line gives 16 kg when it's ripe. The ticket has no such exception. This is
  README.md's open question.
- **A browser that's killed loses the latest moves, and the page doesn't say so.** I played a week a second
  for 20 seconds, to 27 May, and killed Chromium. The game reopened on 11 Feb, 15 weeks back.
- **On a packed hillside, extra shoots raise the harvest,** though the spec says that they always cost.
  With 70 clumps planted, thickets bore 607 kg in year 5, and Keza's thinned clumps bore 424. Thinning
  still won on full loads over the game, 57 to 48.

## 9 January 2027, a second review, at 3cee8cc

I looked where the review above didn't: the last year, other hillsides, the other tabs, and other screens.
Apart from what's listed below, all of this held:

- Three whole games in Chromium, on three hillsides, with 2,259 random actions. At 140 points the page
  showed just what a fresh load of its save did. All 272 weights that a card, a cut or a top-up promised
  were then on the stem's line.
- 100 random games with cuts and no top-up ended just as they did before top-ups, at 165270a. A thousand
  hillsides all opened with eleven living clumps.
- A tab that came back by Back, or had been frozen, caught up with the other tab and overwrote nothing.
  A second unreadable save was kept beside the first.
- Shortcuts in the family tree, a stem's week and a dialog, two shoots with one letter, dragging a shoot
  off the picture, winding the map back, dark mode, and eleven sizes of window.
- With 70 clumps in year 5, a load, a week, Undo and each tab took under a second, and no name was left out.

### Bugs

Both are on the first hillside, and neither loses data.

1. **On a phone, Market loads doesn't give a week's date, kilos or bunches.**
   - Input: at 390 × 800, with touch emulation, give Keza all and press One week 60 times. Open Market
     loads, and tap year 1's third bar. Tap it again, and then hold it for two seconds.
   - Right: "21 Jan, year 1: 25 kg to market. Ingoma gives 41 kg.", as a mouse gets. The ticket for cuts
     (f2fb497) says that Market loads gives each bunch's real date and weight, and how early or late it
     was, and that all this works on a phone.
   - Seen: no words appear, and the bar is 5 px wide. Families has the bunches, a clump at a time, but
     only last week's load is given in kilos, by the bicycle.
2. **A hint says that it's too late to choose, beside a shoot that can still fill a load.**
   - Input: give Keza all, and press One week 224 times. Press Take them all back, and One week twice, to
     13 May of year 5. Ingoma's 15A is waiting, and is ripe on 21 Jan of year 6.
   - Right: no such advice while a waiting shoot can reach a market, since a bunch can be cut six weeks
     early. Choose 15A and give Keza all again, and the list for 9 Dec offers it at 15 kg, for +1 full
     load. Set that, and the score is 135 to Keza's 134.
   - Seen: "A shoot that's chosen now will fruit after the last market. Keza can see out the year for
     you." Given the clump, Keza mulches 15A and keeps 15C, which can't be cut in time. In this game,
     other bunches could still fill 9 Dec.

The two bugs in the review above aren't only a phone's. With a mouse, in a window the size of a small
laptop's at 150% zoom (911 × 430), 4 px of Plant here show. At 200% (683 × 330), a week's rows get 24 px,
and no Top up shows.

### For the owner to decide

- **Late in the game, a card says only "after the end", even if its shoot wins a load.** Give Keza all,
  press One week 221 times, and then Take them all back and One week. Isaro's three cards all say "after
  the end". Choose one, give Keza all, and play to the end: 15A scores 134, and 15B or 15C scores 135,
  with no cut set. Pointing at 15B does show the gain in the year ahead. Should its card say "+1 full load"?
- **A finger can't preview a shoot.** In a new game at 390 × 800, a tap on the words of Imvura's 6B
  changes nothing in the year ahead, though a tap on a row of a week's list previews that. So on a phone,
  nothing shows the gain in the case above. Should a tap preview a card too?
