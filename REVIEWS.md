# Reviews

## 9 January 2027, at 33fe714

I read the rules and the views, and played the built page in Chromium: three whole games with 45 top-ups,
checked against a separate model of the shed, and 2,250 random presses from five saves. I tried double
clicks and taps, the keyboard, two tabs, an old page beside a new one, Start over and Undo, full storage,
a killed browser, and phones both ways up. I gave Keza 8,448 neglected clumps that could go on, on twelve
hillsides, and none died. No proved rule broke, nothing panicked, and the kilos and scores added up.
The slowest step was a week's list with 70 thickets, at 5 seconds.

### Bugs

Both are on a phone that's held sideways, seen with touch emulation. Upright, at 360 × 740, both work.

1. **After Move, there's no way in sight to plant the shoot.**
   - Input: a new game at 844 × 340. Tap Move on Imvura's 6A.
   - Right: Plant here and Cancel are in view, or a swipe reaches them. Moving a shoot is one of the
     spec's three choices, and a phone has no Enter or Escape.
   - Seen: the hillside fills the screen. Plant here, Cancel and the words about the spot are wholly above
     its top edge, and swiping the hillside doesn't scroll. At 844 × 390, 7 px of Plant here show. A swipe
     that starts on the bar of buttons does scroll, but nothing suggests it.
2. **A week's list can open with none of its bunches showing, so it seems to offer no top-up.**
   - Input: at 844 × 340, give Keza all eleven clumps and press One week 42 times. Scroll until the year
     ahead is wholly in view, with its top 90 px down the screen. Tap 28 Oct.
   - Right: the three bunches, each with Set and Top up, as in the ticket's case 1. The ticket says that
     it works on a phone.
   - Seen: the title, "20 kg goes to market as things stand", and Earlier week, Later week and Close.
     The rows get 0 px, and nothing shows that there are any. With the top 60 to 120 px down, they get
     10 px at most. They also fall to 0 px at 740 × 360 and 667 × 331, and to 10 px at 844 × 390.
     Dragging the calendar upward brings them back, and dragging the page below it closes the list.

### For the owner to decide

README.md names each of these gaps. All are on the first hillside.

- **The year ahead can promise a full load this week that One week doesn't send.** Without Keza, press
  One week 39 times, pick 7 Oct and Set Ubuki's 5C. Its line says about 25 kg, and the year ahead shows
  25 kg to market. One week sends 24, and scores nothing. Only opening that week's list again would tell
  you. Should this week's bar show what One week would send?
- **A top-up is refused from a bunch that would have covered it.** Give Keza all, press One week 147
  times, and pick 4 Nov of year 3. Isaro's 10B is "too small to spare 6 kg", though its row gives 7 kg
  if it's cut now, and its line gives 16 kg when it's ripe. The ticket has no such exception. This is
  README.md's open question.
- **A browser that's killed loses the latest moves, and the page doesn't say so.** I played a week a second
  for 20 seconds, to 27 May, and killed Chromium. The game reopened on 11 Feb, 15 weeks back.
- **On a packed hillside, extra shoots raise the harvest,** though the spec says that they always cost.
  With 70 clumps planted, thickets bore 607 kg in year 5, and Keza's thinned clumps bore 424. Thinning
  still won on full loads over the game, 57 to 48.
