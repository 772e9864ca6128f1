# Sandbags Between Balloons

This is a puzzle in a web page. A fleet of balloons rides five layers of wind, and your only move is
to drop a sandbag. The giver rises, a balloon that catches the bag sinks, and then everyone drifts.
You have to bring them all over their own fields at the same time, in as few drops as you can. There
is a tour of 18 flights, a flight for each day, and 99,999 wild ones.

## Run it

The page is written in Stet, whose pages are experimental. You need `stet` and Node 22.15 or later.

    stet run

Open <http://127.0.0.1:8080/?flight=2>, and press the keys 2, 1 and 2. Sol, Ruby and then Sol each
drop a bag. When the balloons have stopped, the page shows three stars and says:

    Sol's bag is gone for good. Everyone is over their field!
    Home in 3 drops
    It can't be done in fewer.

The keys 1 to 4 drop a bag, and so does pressing a balloon or its button. Pointing at one sketches
its drop first. U is Undo, R is Restart, H is Hint, T shows your tries, F lists the flights and ?
tells how to play. Undo and Restart are free, but being told a drop by Hint costs a star.

    stet prove             # proves the claims
    stet test --scripts    # runs the tests, which need Chromium and Python 3 too
    stet release           # writes the site to site/dist

## The rules

### Drops and stars

- A balloon holds 0 to 4 bags, and that number alone fixes its height.
- Every move is a drop, so there's no waiting. The bag goes to the highest balloon directly below,
  or is gone for good if there's none. Balloons may share a square and a layer, and if two such are
  below, the earlier in the fleet catches. A drop is refused if its catcher already has four bags.
- After the bag has fallen, every balloon drifts one square with the wind at its new height. Each
  layer's wind stays the same for a whole flight. Mountains stop whichever part of a drift would
  leave the valley.
- The fleet is home when every balloon is over its own field at once, at any height.
- Par is the fewest drops possible. It earns three stars, one or two more earn two, and any other
  way home earns one. The Flights list and the total give each flight the most stars that it has
  ever earned, and "Your best" is its fewest drops, helped or not.
- After Restart or "Fly it again", Undo brings back all the drops at once, and saves them again.
  That offer lasts through hints, refused drops, further Restarts and forgetting. A drop, a chosen
  try, a reload or a change of flight ends it.

### Addresses

- Every flight has an address, such as `?flight=2`, `?wild=7` or `?day=2027-01-08`, which always
  gives the same puzzle to everyone. If it names several, they count in that order.
- An address that has `flight`, `wild` or `day`, and names no flight by any of them, opens the tour
  and says so. That stays until the next drop, Undo, Restart, hint, chosen try or change of flight.
  A refused drop doesn't end it, and nor does forgetting, or U with nothing to undo.

### Tries and marks

Each flight remembers every run of drops made from its start, and the dead ends that hints showed.
Undo, Restart, arriving, changing flight and reloading erase none of these tries.

A position is everyone's squares and bags, whatever drops led there. One that the player has reached
is a known dead end if it isn't home, and a hint showed that it has no way home, or every drop
allowed there leads to a known dead end, or a drop from a known dead end leads to it. Each allowed
drop's button has the first of these marks that applies:

1. It says "Dead end" if the drop is from or to a known dead end. The drop is still allowed.
2. It says "Home in N" if the drop starts a way home through reached positions alone. N is the
   fewest such drops.
3. It says "Tried" if the drop leads to a reached position.

The chart shows each drop of the tries once, with its mark. Branches are in the order of the
balloons' buttons, and can be folded. Choosing a drop puts the flight just after it, at once.

"Forget these tries" asks first, and keeps only the present run. It also ends a hint and the
flight's help, so a helped flight has the button even with no tries. The chart stays open.

### Hints and their price

- If there's no way home, Hint says so at once, and how far back there was one. Otherwise the first
  press says only whether par is in reach, or how far back it was, and the second names the drop.
  Any change to the drops returns it to the first step. Its "Go back there" can't be undone.
- A flight is helped once Hint has named a drop on it, taken or not, until its tries are forgotten.
  No other hint counts. Coming home helped earns one star fewer, but never fewer than one. Where
  that cost a star, the result ends "A hint cost one star."
- The drop or chosen try that comes home settles whether the result is helped. Forgetting or a hint
  after that doesn't change the result, even when undoing a Restart brings it back.
- The Hint button shows "−★", and its name ends "costs a star", just while its next press would make
  the flight helped. That's so even if the run is too long to lose a star.
- A click or tap on Hint does nothing until the price has been showing for half a second, so a
  double click can't pay it. One that's ignored doesn't lengthen the wait. With no price showing,
  and by the keyboard, Hint acts at once.

### Saving

- The browser keeps the results, the tries and the help. An unfinished flight opens where it was
  left, with its drops as a try, and a finished one starts afresh.
- It keeps the last 300 tries of each of the 120 flights last flown. A run that's only the beginning
  of another doesn't count, and flying a whole try again makes it the newest. A hint's dead end is
  saved for as long as some try reaches it.
- Help is saved with the tries, and a helped flight counts as flown even before its first drop.
  Results that were saved before hints had a cost count as unhelped.
- If the browser won't save tries, they last until the flight is left, and the chart says so.

### Two tabs

- Two tabs' tries add up, and help in one counts in every tab.
- The unfinished drops that are kept are those of the tab that last changed its drops. R with no
  drops isn't a change, and nor is choosing the try that the tab is already at.
- Forgetting reaches every tab, and ends the help there. Each keeps its own present run and the hint
  that it's showing, and saves those again when it's next played. One that's still showing a named
  drop has Hint's price again, and only pressing Hint makes the flight helped.
- If a tab has slept through another's Forget, a click that would pay shows the price instead.
- A browser has no lock on its storage. So if two tabs save one flight within a few milliseconds,
  one's latest try is only saved at its next move, and help that it had just been given is lost.

### Damaged data

- Damage loses only the damaged part. That's the rest of one try, or one flight's result or
  unfinished drops, so long as the list of those is still JSON.
- A saved dead end that has a way home is left out, but damage that spells another allowed run can't
  be told from a try. A result whose record of help is damaged counts as unhelped.
- A saved best below par is damage, on daily and wild flights too. That flight counts as never
  finished, until its next result takes the entry's place.

### The pictures

- The map and the side view always show the same positions.
- A move is shown in stages: the bag falls, the giver rises, the catcher sinks, and all drift.
  Heights pass between layers only then, and have settled before anyone drifts. Undo plays it
  backward from wherever it has got to.
- The sketch follows the pointer or the focus, whichever came last, but the pointer only takes or
  clears the keyboard's sketch by really moving. A sketch on a square that has a balloon is a ring,
  with its emblem to one side.
- Balloons on one square are nudged apart, so that none is hidden. In the side view only their
  envelopes lean, with any neighbors that are in the way, and each basket stays straight above its
  square. Their emblems go over all the envelopes, up and down by turns if they're close.
- On the map, a wind's arrow that would cover another's emblem is tucked inside its own balloon. A
  field has its emblem in a corner too, which shows when a balloon is over it.
- While the fleet rests, the side view outlines each true stack, and names its square in the corner.
  A stack is all the balloons on a square that has some in different layers.
- In a window of at least 320 by 568, or 844 by 390, both pictures, the score, the message, every
  mark and every button are in sight at once. Each button has its whole label or icon, and the
  labels of rows, columns and bags have type of 9 pixels or more. No dialog scrolls sideways, so the
  chart sets its drops in by less when its longest run wouldn't fit.
- In a small window the flight's note moves to How to play, and a wind shows only its arrow. One
  that's too small for those labels scrolls.

### Limits

- The page has only been tried in Chromium, and not on a real phone or on Windows.
- A narrow window hides the tour's total, and fitting the window assumes the default font size.
- The result's stars aren't announced to a screen reader.
- In dark high contrast, the Flights list's unearned stars are very faint.
- Shortcuts go by the character typed, and not by the key's place.
- The notice about saving can cover the drop buttons until it's dismissed.

## What's proved

The proofs are about the game's rules and geometry, for every fleet and every set of winds. They say
nothing of the page around those. They don't rule out an endless loop outside the solver, or a
panic, since some indexes and sums are only checked as the page runs.

- **A move** follows the rules above for who catches, who rises and sinks, where each drifts and
  when a drop is refused. No bag comes from nowhere or goes sideways or upward, and only an uncaught
  one is lost. A drop's forecast comes true. Which way each named wind blows is only tested.
- **A flight** starts from its own puzzle, is a chain of allowed drops with none after home, and
  can't go on for ever. A fleet is only called stranded when it has no bags. Which puzzle and title
  a date or a wild number gives is only tested.
- **Going back** restores an earlier position exactly. Undoing a Restart gives back exactly the
  flight that it took, and that offer lasts and ends as told above.
- **The solver** always ends, and finds a shortest way home if there's any. A daily or wild flight's
  par can be flown and can't be beaten, but the tour's pars are only tested against the solver. That
  making up a flight finishes was only tried, on every wild number and every date from 0000 to 9999.
- **A hint** is right about whether home and par are in reach, and how far back they last were. Only
  a later press names a drop, which starts a shortest way home. A change to the drops ends the hint.
- **A press of Hint makes a flight helped** exactly when it names a drop, and the price is due just
  before such a press and at no other time. In one tab, only forgetting ends the help. Only a drop
  or a chosen try settles whether a result is helped, and it counts another tab's help or Forget.
  Noticing what another tab has saved is only tested.
- **A result** is only recorded for a fleet that's home, and earns the stars told above. Its puzzle
  keeps its fewest drops and its most stars, and no other's are touched. A saved best counts exactly
  when it isn't below par. That a new result isn't below par is checked each time.
- **An unfinished flight's drops** are kept under its own title, and touch no other's. Reopening it
  makes them again in order, and stops only at one that the rules refuse.
- **A flight's tries** are all chains of allowed drops, and include the present run. In one tab, a
  drop adds only that run and loses none but the oldest of 300, and going back or choosing a try
  changes none. Forgetting only acts after a yes, and leaves only the present run. Help survives
  being written as text and read back, but that the same tries do is only tested.
- **A mark** is true, is the first that applies, and comes only from the player's drops and from
  just the dead ends that hints showed. No position with a way home is taken for a dead end,
  whatever was saved. The proof follows drops onward only from a hint's dead ends, and it's only
  tested that the others would give no more.
- **The chart** has each drop of each try once, with its mark, and no others. Choosing one gives the
  flight that those drops make from the start.
- **The two pictures agree** on resting balloons. Each is straight above its square, in the middle
  of its layer, and two line up in the side view exactly when they share a square. A square counts
  as a stack exactly when it has balloons in different layers.
- **Nudges keep resting balloons apart** on the map. In each layer of the side view they stay apart
  and in order, and no two emblems overlap. One is only nudged on the map if it shares its square,
  and only leans if two in its layer share one and it has a neighbor there within a column's width.
- **Nudges are small.** Even in a move, a balloon keeps to the middle half of its place on the map,
  and leans less than half a column. Most of what's proved of nudges is for up to four balloons.
  That the tour has no more, and that a basket stays put, are only tested.
- **Every frame** belongs to an allowed move. Each balloon goes from exactly where it was to exactly
  where it's going, and stays between the two. Nobody drifts until the bag has landed and each is at
  the height for its bags. The bag's path runs from the giver to the catcher or the ground. That the
  bag follows it, that motion is smooth and that the right move plays are only tested.

The compiler also limits who may do four things. Only `Attempt.enter_in` records a result, and only
the logbook's own module can look at a saved best unchecked. Only a hint, or reading saved tries,
makes a flight helped. Only `progress.record`, `progress.keep_tries` and the sound's switch write to
the browser's storage, though only tests stop them from wiping the results.

## What's only tested

The page itself is only tested. That means what each button, key and address does, all that's shown,
the wait for the price, and saving and reading back, with damage, two tabs and the limit of 120
flights. The colors and the confetti were only looked at, and nobody has listened to the sounds.

The page's tests are in site/src/tests, in a file for each subject. Whatever they're about, the
rules for saving, two tabs and damage are in saving.tests, tabs.tests and damage.tests. These tests
go beyond single examples:

- model/ plays the whole tour and some wild flights at random beside a plain model of the rules. On
  a few flights it also checks reloads, hints, the chart, the stars and the wait for the price.
- playthrough.tests and motion.tests compare the two pictures after every move of the tour, and in
  each frame of moves on five flights.
- layout.tests has Chromium measure where things really are, through moves of three flights, and in
  every shape of crowd that five drops can make on the tour.
- fit.tests measures six flights and each dialog in 22 windows, with a mouse and a touch screen.
- links.tests pins the puzzles of the whole tour, 200 wild flights, every day of 2027 and a day in
  each century.
- test/forced_colors.py has Chromium emulate high contrast, and checks the buttons' pixels.

## The code

The code is in site/src, and the tests of a single module are beside it.

- rules/ has the game, with no vars or views. Start with fleet.stet.
- attempt.stet keeps a puzzle, its drops, its hint and its tries together. change.stet lists what a
  player can do to those, and is where to start adding an action.
- session.stet has the open attempt. It saves each change through progress.stet, and keeps in step
  with other tabs.
- game.stet is what the views read and call. address.stet follows the address, playback.stet plays a
  move, price.stet times Hint's price, and aim.stet knows which balloon is pointed at or focused.
- scene/ turns a fleet or a move into points in each picture, and views/ draws them.

What a player calls a **flight** is a `Trip`, which gives a `Puzzle`, and an `Attempt` while it's
open. The type `Flight` is only one run of drops from the start, so a **try** is a `Flight` among
the `Tries`. A **sketch** shows a drop before it's made, and is the `Move` in `game.sketch`.

The page uses Stet's look, icons, dialog, shortcuts and tooltips, and extra/tree_view for the chart.
It leaves extra/undo, because a `Flight` already keeps its moves for the tracks, the hints and the
proofs. It leaves tabs, because both pictures have to be seen at once, and toasts, because a hint
has to stay until the next move.
