# Reviews

## 2027-01-09, at b6dad4d

I drove the built page in Chromium, by keys, mouse and touch. One small bug turned up.

### Bug

**R in a tab with nothing to restart erases another tab's unfinished flight.**

- **Input.** With nothing saved, open `?flight=18` in two tabs. In the first, press 2, 3, 1, 4. In
  the second, where Drops is 0 and Restart is disabled, press R. Reload the first.
- **Right answer.** Drops is 4. README.md says that an unfinished flight opens where it was left,
  and that "the drops of the tab that moved last are the ones kept". The second tab never moved.
  Pressing U or H there does leave the drops alone.
- **What it did.** Drops is 0 and Undo is disabled, with no warning. The run is still in the chart
  of tries, so a player who remembers it can choose it again.

### For the owner to decide

Each of these was seen. README.md allows the first three.

- **Saved results that are cut short are all lost, without a word.** Set `sandbags.logbook` to
  `{"best":{"First Light":2,"Taking Turns":3,"Rendezvous":3` and reload. The total is 0 of 54,
  though every entry can be read. The next result replaces them. The old text is kept under
  `sandbags.logbook.unread`, but the page never offers it.
- **With storage full, a reload ends the help.** Fill it, press H, H on flight 2, and reload. The
  flight is unhelped again.
- **Two tabs that save at once can lose the help.** With a named drop in one and a drop in the other
  in the same millisecond, it was lost 14 times in 30. One player is unlikely to manage that.
- **A double click or double tap on Hint pays the star,** and the price only shows between the two
  presses. The only way to get it back is to forget all of the flight's tries.
- **With storage blocked, a notice covers the drop buttons.** At 320 by 568, "Your changes couldn't
  be saved on this device." lies over all four after the first drop. Once dismissed, it stayed away
  at the next drop.

### Tried, and found right

- About 11,800 random drops, Undos, Restarts, hints, reloads and Forgets, beside a model that I
  wrote separately, on the whole tour, six wild flights and six daily ones. Pars, both pictures'
  places, marks, hints, the price, stars and results all agreed. After each step the window took a
  random allowed size, and nothing overlapped or needed scrolling.
- The limits. With 300 long tries, on four flights, no press took over 0.2 seconds. The 121st flight
  pushes out the oldest one's tries and help, and keeps its unfinished drops.
- A chart of 360 drops, in three windows: scrolling, the keys, and choosing rows at random.
- Holding Enter on Hint or a drop, double presses on the game's other buttons, and keys behind a
  dialog. Back during a move, with the chart open, and while Forget is asking. Coming back to a
  cached page after its flight's tries or the results had changed.
- Other damage to each saved key, 18 odd addresses, serving from a folder, today's flight in three
  time zones, and whether each emblem in a crowd is its own balloon's to press.

I didn't try another browser, a real phone, a screen reader or the sounds.

## 2027-01-09, at 20a5d3d

A second look at the same code, where the review above didn't go. I drove the released build in
Chromium. Two small bugs turned up, both in what's shown. Neither loses data or gives a wrong answer.

### Bugs

**1. In high contrast, the Sound button is invisible while the sound is on.**

- **Input.** With nothing saved, open the page with `forced-colors: active`, which is what Windows'
  contrast themes set. I emulated it, in light and in dark. Keep the pointer off the header.
- **Right answer.** The button shows, as its neighbors do. README.md has "every button" in sight,
  and this is the page's only way to stop the sound, which starts on.
- **What it did.** Its icon and border are white on white, or black on black, so the header seems to
  end at How to play. Pressing the blank place works, and the button shows once the sound is off.

**2. On the smallest phone, "A wild flight" runs off the Flights list.**

- **Input.** At 320 by 568 with a touch screen, tap Flights.
- **Right answer.** The button fits the dialog, since README.md supports that window.
- **What it did.** It's 15 pixels past the dialog's edge, its label is cut off in the last word, and
  the list scrolls sideways. It can still be tapped. It's 5 pixels over at a width of 330, and fits
  from 340, or with a mouse.

### For the owner to decide

Each of these was seen.

- **A phone or tablet held upright never shows the tour's total.** At widths from 390 to 768,
  "★ 0 of 54" is hidden, and the Flights list has no total either. It shows at 844.
- **A tab left open from before hints had a cost can't save results,** once a newer tab has saved a
  docked star. Open flight 3 as built at 111aa5b. In a new tab, press H, H, 2, 1, 2 on flight 2. In
  the old one, press 1, 2, 1. It shows three stars and says that they couldn't be saved, and after a
  reload the total is 2. The winning try is kept, and no earlier result is harmed.
- **The result isn't in a live region.** On arriving, the status says "Everyone is over their
  field!" and the focus goes to Next flight. Someone with a screen reader has to go and find the
  stars and "A hint cost one star."
- **Larger type doesn't fit the smallest window.** With the browser's font size at 20, flight 18 at
  320 by 568 scrolls both ways. At 390 by 664 and 844 by 390 it needs no scrolling, even at 24.
  README.md only claims to have measured this browser's fonts.
- **The shortcuts go by the character, and not the key.** With a Russian layout, the U key doesn't
  undo. With a French one, the 1 key needs Shift.

### Tried, and found right

- All 665 pinned wild and daily puzzles, read from the page itself, match the fingerprints in
  links.tests, which are taken natively. The slowest took 0.12 seconds to open.
- Results saved by a real build of the page from before hints had a cost keep their stars.
- 2,400 random steps in two tabs on one flight, with the motion on, on six flights: keys, presses on
  moving balloons, chosen tries and Back. Nothing threw, and both pictures agreed with the buttons
  at each of 120 rests.
- A second click on a balloon in mid-move counts, and leaving one leaves no sketch. A double click on
  a row of the chart doesn't reach the balloon behind it. Folding works by mouse and by finger.
- A dialog opened during the last move, Caps Lock, the number pad, Ctrl and Alt with a drop's key,
  the order of Tab, and the names and roles that a screen reader is given.
- Which tones start, and when: none for a refused drop, Undo or Hint, one fanfare on arriving, and
  silence once another tab has turned the sound off.
- Storage cleared from another tab, and a result that met full storage and was saved with the next.
  Midnight passing with the Flights list open, and an address that names index.html.
- Dark mode, each dialog at 320 by 568 and 844 by 390, and reaching a result's buttons and the
  header's in five windows that are too small, down to 320 by 256.

I didn't try another browser, a real phone or a real screen reader, and didn't hear the sounds.
