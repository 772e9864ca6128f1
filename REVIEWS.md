# Reviews

## 2027-01-09, at b6dad4d

I drove the built page in Chromium, by keys, mouse and touch. One small bug turned up.

### Bug

**R in a tab with nothing to restart erases another tab's unfinished flight.**

- **Input.** With nothing saved, open `?flight=18` in two tabs. In the first, press 2, 3, 1, 4. In
  the second, where Drops is 0 and Restart is disabled, press R. Reload the first.
- **Right answer.** Drops is 4. README.md says that an unfinished flight opens where it was left,
  and that "the drops of the tab that moved last are the ones kept". The second tab never moved.
  Pressing U or H there does leave the drops alone.
- **What it did.** Drops is 0 and Undo is disabled, with no warning. The run is still in the chart
  of tries, so a player who remembers it can choose it again.

### For the owner to decide

Each of these was seen. README.md allows the first three.

- **Saved results that are cut short are all lost, without a word.** Set `sandbags.logbook` to
  `{"best":{"First Light":2,"Taking Turns":3,"Rendezvous":3` and reload. The total is 0 of 54,
  though every entry can be read. The next result replaces them. The old text is kept under
  `sandbags.logbook.unread`, but the page never offers it.
- **With storage full, a reload ends the help.** Fill it, press H, H on flight 2, and reload. The
  flight is unhelped again.
- **Two tabs that save at once can lose the help.** With a named drop in one and a drop in the other
  in the same millisecond, it was lost 14 times in 30. One player is unlikely to manage that.
- **A double click or double tap on Hint pays the star,** and the price only shows between the two
  presses. The only way to get it back is to forget all of the flight's tries.
- **With storage blocked, a notice covers the drop buttons.** At 320 by 568, "Your changes couldn't
  be saved on this device." lies over all four after the first drop. Once dismissed, it stayed away
  at the next drop.

### Tried, and found right

- About 11,800 random drops, Undos, Restarts, hints, reloads and Forgets, beside a model that I
  wrote separately, on the whole tour, six wild flights and six daily ones. Pars, both pictures'
  places, marks, hints, the price, stars and results all agreed. After each step the window took a
  random allowed size, and nothing overlapped or needed scrolling.
- The limits. With 300 long tries, on four flights, no press took over 0.2 seconds. The 121st flight
  pushes out the oldest one's tries and help, and keeps its unfinished drops.
- A chart of 360 drops, in three windows: scrolling, the keys, and choosing rows at random.
- Holding Enter on Hint or a drop, double presses on the game's other buttons, and keys behind a
  dialog. Back during a move, with the chart open, and while Forget is asking. Coming back to a
  cached page after its flight's tries or the results had changed.
- Other damage to each saved key, 18 odd addresses, serving from a folder, today's flight in three
  time zones, and whether each emblem in a crowd is its own balloon's to press.

I didn't try another browser, a real phone, a screen reader or the sounds.
