# Sandbags Between Balloons

A puzzle in a web page. A fleet of balloons rides five layers of wind, and your only move is to drop
a sandbag. The giver rises, a balloon that catches the bag sinks, and then everyone drifts. Bring
them all over their own fields at the same time, in as few drops as you can.

Press a balloon or its button to drop a bag, or use the keys 1 to 4. Point at one to see its drop
first. Undo and Restart are free, and so is asking Hint how the flight stands, but being told a drop
costs a star. There's a tour of 18 flights, a flight for each day, and 99,999 wild ones, and each
has an address to share. Your best results stay in your browser, and so do your tries, and the drops
of any flight that you leave unfinished.

It's written in Stet, whose pages are experimental, and has only been tried in Chromium.

    stet run --watch    # serves it at http://127.0.0.1:8080
    stet test           # needs Node 22.15 or later, and Chromium. With --scripts, Python 3 too
    stet prove
    stet release        # writes the site to site/dist

## The rules

- A balloon holds 0 to 4 bags, and that number alone fixes its height.
- A dropped bag goes to the highest balloon directly below, or is gone for good if there's none.
- After the bag has fallen, every balloon drifts one square with the wind at its new height.
- The fleet is home when every balloon is over its own field at once, at any height.
- The map and the side view always show the same positions.

Where SPEC.md is silent, the page decides:

- Every move is a drop. There's no waiting, since the drop is the fleet's only control.
- Each layer's wind stays the same for a whole flight. A drop changes which winds carry the fleet.
- Mountains stop whichever part of a drift would leave the valley.
- A drop is refused if its catcher already has four bags, since a fifth would ground it.
- Balloons may share a square and a layer. If two such are below, the earlier in the fleet catches.
- Par is the fewest drops possible. It earns three stars, one or two more earn two, and any other
  way home earns one. A helped flight earns one fewer, as told below.
- An address always gives the same puzzle, to everyone.
- An address that has `flight`, `wild` or `day`, and names no flight by any of them, opens the tour
  and says so. That stays until the next drop, Undo, Restart, hint, chosen try or change of flight.
  A refused drop doesn't end it, nor does U with nothing to undo.
- An unfinished flight opens where it was left, and a finished one starts afresh. If two tabs fly
  the same one, the drops of the tab that moved last are the ones kept. Only a change to a tab's
  drops is a move, so R with no drops isn't one, and nor is choosing the try that it's already at.
- After Restart or "Fly it again", Undo brings back all the drops at once, and saves them again.
  That offer lasts through hints, refused drops and further Restarts. A drop, a chosen try, a
  reload or a change of flight ends it. A hint's "Go back there" isn't a Restart, and can't be
  undone.
- The sketch follows the pointer or the focus, whichever came last, but the pointer only takes or
  clears the keyboard's sketch by really moving.
- Balloons on one square are nudged apart, so that none is hidden. In the side view only their
  envelopes lean, with any neighbors that are in the way, and each basket stays straight above its
  square. Their emblems go over all the envelopes, up and down by turns if they're close. On the
  map, a wind's arrow that would cover another's emblem is tucked inside its own balloon.
- While the fleet rests, the side view outlines each true stack, and names its square in the corner.
  That's all the balloons on a square that has some in different layers.
- A field has its emblem in a corner too, which shows when a balloon is over it. A sketch on a
  square that has a balloon is a ring, with its emblem to one side.
- A move is shown in stages: the bag falls, the giver rises, the catcher sinks, and all drift.
  Heights pass between layers only then, and have settled before anyone drifts. Undo plays it
  backward from wherever it has got to.
- In a window of at least 320 by 568, or 844 by 390, both pictures, the score, the message, every
  mark and every button are in sight at once, and the labels of rows, columns and bags have type of
  9 pixels or more. In a small one the flight's note moves to How to play, and a wind shows only its
  arrow. One that's too small for those labels scrolls.
- In those same windows, each button has its whole label or icon, and no dialog scrolls sideways. So
  the chart sets its drops in by less when its longest run wouldn't fit.

## Tries, marks and hints

**Tries.** Each flight remembers every run of drops made from its start, and the dead ends that
hints showed. Undo, Restart, arriving, changing flight and reloading erase nothing, and two tabs'
tries add up. A flight that was left unfinished has its drops as a try.

- **The limits** are the last 300 tries of each of the 120 flights last flown. A run that's only the
  beginning of another doesn't count, and flying a whole try again makes it the newest. A hint's
  dead end is saved for as long as some try reaches it.
- Damaged saved data loses only the damaged part. That's the rest of one try, or one flight's result
  or unfinished drops, so long as the list of those is still JSON. A saved dead end that has a way
  home is left out. Damage that spells another allowed run can't be told from a try.
- A saved best below its flight's par is damage, on daily and wild flights too. That flight counts
  as never finished, until its next result takes the entry's place.
- A browser has no lock on its storage, so if two tabs save one flight within a few milliseconds,
  one's latest try is only saved at its next move, and help that it had just been given is lost. If
  the browser won't save tries at all, they last until the flight is left, and the chart says so.

**Marks.** A position is everyone's squares and bags, whatever drops led there. One that the player
has reached is a known dead end if it isn't home, and a hint showed that it has no way home, or
every drop allowed there leads to a known dead end, or a drop from a known dead end leads to it.
Each allowed drop's button has the first of these that applies:

1. "Dead end", if it's from or to a known dead end. It's still allowed.
2. "Home in N", if it starts a way home through reached positions alone. N is the fewest such drops.
3. "Tried", if it leads to a reached position.

**The chart** (Tries, or T) shows each drop of the flight's tries once, with its mark. Branches are
in the order of the balloons' buttons, and can be folded. Choosing a drop puts the flight just after
it, at once.

- "Forget these tries" asks first, and keeps only the present run. It ends a hint too, since what
  that showed is forgotten. The chart stays open, and the offer to undo a Restart stays. A helped
  flight has the button even with no tries.
- Forgetting reaches other tabs, but each keeps its own present run and the hint that it's showing,
  and saves those again when it's next played.

**Hint** says at once if there's no way home, and how far back there was one. Otherwise the first
press says only whether par is in reach, or how far back it was, and the second names the drop. Any
change to the drops returns it to the first step.

**A flight is helped** once Hint has named a drop on it, taken or not. No other hint counts. It
stays helped, in every tab, until its tries are forgotten. That's saved with the tries, within the
same limits, and a helped flight counts as flown even before its first drop.

- **The cost.** Coming home on a helped flight earns one star fewer, and never fewer than one. Where
  that cost a star, the result ends "A hint cost one star."
- The drop or chosen try that comes home settles it. Forgetting or a hint after that changes nothing
  about that result, even when undoing a Restart brings it back.
- The Flights list and the total give each flight the most stars that it has ever earned, so help
  never takes away a star that was already won. "Your best" is the fewest drops, helped or not.
  Results from before hints had a cost count as unhelped, as does one whose record of help is
  damaged.
- **The price.** The Hint button shows "−★", and its name ends "costs a star", just while its next
  press would make the flight helped. That's so even if the run is too long to lose a star.
- **A click or tap on Hint does nothing until the price has been showing for half a second,** so a
  double click can't pay it. One that's ignored doesn't lengthen the wait. With no price showing,
  and by the keyboard, Hint acts at once. If a tab has slept through another's Forget, a click that
  would pay shows the price instead.
- Forgetting ends the help in every tab. If another is still showing a named drop, its Hint button
  has the price again, and only pressing that makes the flight helped.

## Limits

- A narrow window hides the tour's total.
- The result's stars aren't announced to a screen reader.
- Fitting the window assumes the browser's default font size.
- Shortcuts go by the character typed, and not by the key's place.
- The notice about saving can cover the drop buttons until it's dismissed.

## What's proved

The proofs are about the game's rules and geometry, for every fleet and every set of winds. **The
page around them isn't proved,** so these are only tested, for every rule below:

- that each button, key, row of the chart and address does the right thing;
- what's shown: the words, marks, price, stars, total and drawings, and the wait for the price;
- saving and reading back, which includes damaged data, two tabs and the limit of 120 flights.

**Playing**

- **A move** follows the rules above: who catches, who rises and sinks, where each balloon drifts,
  and exactly when a drop is refused. No bag comes from nowhere or goes sideways or upward, and only
  an uncaught one is lost. Which way each named wind blows is only tested.
- **A drop's forecast** comes true. The balloon that it names is the only one to gain a bag. It
  foretells a refusal exactly when the rules refuse, and for the right reason.
- **A flight** is always a chain of allowed drops, with none after the fleet is home, and can't go
  on for ever. Going back restores an earlier position exactly. A fleet is only called stranded when
  it has no bags left.
- **A flight starts from its own puzzle,** with that puzzle's winds. On the tour, that's the puzzle
  for its number. Which puzzle and title a date or a wild number gives is only tested.
- **Undoing a Restart** gives back exactly the flight that the Restart took, and never another
  puzzle's. Hints, refused drops and further Restarts keep the offer. A drop or a chosen try ends
  it, and a flight that's just been opened has none.
- **An unfinished flight's drops** are kept under its own title, and touch no other flight's.
  Reopening it makes them again in order, and stops only at one that the rules refuse.

**Pars, hints and stars**

- **The solver** always ends. It finds a shortest way home whenever there's a way at all.
- **A daily or wild flight's par** can be flown, and can't be beaten. The tour's pars are written by
  hand, and only tested against the solver. That making up a flight always finishes isn't proved.
  The tests try samples, and a native build was run once on all 99,999 wild numbers and every date
  from 0000 to 9999.
- **A hint** is right about whether home and par are in reach, and how far back they last were. The
  first press never names a drop. A later one names the first drop of a shortest way home, whenever
  there's a way. A drop, Undo, Restart or chosen try ends the hint.
- **A press of Hint makes a flight helped** exactly when it names a drop, and the price is due just
  before such a press and at no other time. Drops, Undo, Restart and chosen tries leave the help
  alone, and forgetting ends it. It survives being written as text and read back.
- **Whether a result is helped** is settled by the drop or chosen try that comes home, and nothing
  else changes it.
- **A result** is only recorded for a fleet that's home, and under its own puzzle's title. It earns
  the stars that the rules above give, so a helped one has one fewer but at least one. The puzzle
  keeps its fewest drops and its most stars, and no other puzzle's are touched.
- **A best is never below par,** whatever was saved, and one that's at par or above is never hidden.
  With an impossible one, the flight has no stars and counts as unfinished, and its next result
  takes that place. That a new result isn't below par is checked each time that one is recorded.

**Tries and marks**

- **A flight's tries** are all chains of allowed drops from its own start, and include the present
  run. A drop adds only that run, and loses no other but the oldest of 300. Going back and choosing
  a try change none. That the same tries come back after saving is only tested.
- **A hint adds** just the dead ends that it shows. No position with a way home is ever taken for a
  dead end, whatever was saved.
- **"Forget these tries"** only acts after a yes, and leaves only the present run.
- **A mark is true.** A "Dead end" has no way home, and "Home in N" has one of N drops.
- **A mark is the first that applies** by the rules above, and comes only from the player's own
  drops and hints. The proof follows drops onward only from a hint's dead ends. That following them
  from the other dead ends would find no more is only tested.
- **The chart** has each drop of each try once, with its mark, and no others. Choosing one gives the
  flight that those drops make from the start.

**The pictures**

- **The two pictures agree** on where resting balloons belong. Two line up in the side view exactly
  when they share a square on the map. Each is straight above its square, in the middle of the layer
  for its bags.
- **Nudges keep resting balloons apart.** No two are on one spot of the map. In each layer of the
  side view they stay apart and in the order of their squares, and no two emblems there overlap.
- **Nudges are small.** At rest or moving, a balloon's center keeps to the middle half of its place
  on the map, and its envelope leans less than half a column. That its basket stays put is only
  tested.
- **A resting balloon is only nudged for a reason.** On the map, it has to share its square. In the
  side view, two in its layer have to share a square, and it has to have a neighbor in that layer
  less than a column's width away.
- Most of that about nudges is proved for up to four balloons. That no flight of the tour has more
  is only tested.
- **A square counts as a stack** exactly when it has balloons in different layers.
- **Every frame of a move** belongs to a move that the rules allow. Each balloon goes from exactly
  where it was to exactly where it's going, and stays between the two. Nobody drifts until the bag
  has landed, or while anyone is between layers. In the drift, each is at the height for its bags.
  The bag's path runs from the giver to the catcher, or else to the ground. That the bag follows it,
  that the motion is smooth, and that the right move plays at the right time, are only tested.

The compiler also limits who may do four things. Only `Attempt.enter_in` records a result, and only
the logbook's own module can look at a saved best unchecked. Only a hint, or reading saved tries,
makes a flight helped. Only `progress.record`, `progress.keep_tries` and the sound's switch write to
the browser's storage, though only tests stop them from wiping the results.

The proofs don't rule out a panic, or an endless loop outside the solver. Whatever the compiler
can't prove safe, such as some indexes and sums, is checked as the page runs.

## What's only tested

No proof says what a view draws, so page tests read it back.

- **Where things really are.** Chromium measures the balloons in both pictures, with every transform
  and style applied, ten times a second through moves of three flights. Those have crowds, level
  balloons, slanting winds, mountains and four balloons. Fields, sketches, arrows and the falling
  bag are each measured on one flight. In every shape of crowd that five drops can make on the tour,
  each basket is over its square and part of each envelope shows, as does each emblem in both
  pictures. So does each field and sketch, in every way that they meet on a square in those drops.
  See layout.tests.
- **Fitting the window.** Six flights are measured in 22 windows, with a mouse and with a touch
  screen, and one has the longest kind of result. Hint's price is measured in those windows too.
  So is each dialog's width, and the chart's with runs of 9 and 16 drops. That's with this browser's
  fonts, and not on a real phone. See fit.tests.
- **High contrast.** Test tabs can't force colors, so test/forced_colors.py has Chromium emulate
  that, in light and in dark. In its pictures of a flight, a result and each dialog, every enabled
  button's border, icon and words have to stand out. It wasn't tried on Windows itself.
- **The two pictures' agreement.** Their places are compared after every move of the whole tour, and
  in each frame of moves on five flights, including ones that are undone or cut short.
- **The game as a whole.** Every flight of the tour and some wild ones are played at random beside a
  plain model of the rules, which checks the buttons, their marks, both pictures, the tracks, the
  stacks and the sketches. Four flights are also left and taken up again, by a reload, by Back and
  in a new tab. On three, the model checks the hints and the chart too, through choosing and
  forgetting. It checks Hint's price throughout, and on three flights the stars of each result and
  the tour's total. On one, it checks which clicks and taps have to wait for the price.
- **Two tabs on one flight** do anything at random, and only a change to one's drops may touch the
  kept ones. See tabs.tests.
- **Shared addresses.** The titles, winds, starts, bags, fields and pars are pinned for the whole
  tour, 200 wild flights, every day of 2027 and a day in each century. Eight addresses are also read
  back from the page. See links.tests.

Tests also cover hints, stars, saving, damaged saves, the limits on tries, two tabs, the keyboard, a
resting pointer, mistyped addresses and random presses. The colors and the confetti were only looked
at, and nobody has listened to the sounds.

## The code

It's all in site/src, apart from one script in test/.

- rules/ has the game, with no vars or views. Start with fleet.stet.
- scene/ turns a fleet or a move into poses, and poses into points in each picture.
- attempt.stet keeps a puzzle, its flight, its hint, its tries and what a Restart took together.
- progress.stet saves. Each flight's tries are a text of their own, as rules/notation.stet spells
  it.
- game.stet has the state. Both pictures are drawn from its one `scene`.
- aim.stet knows which balloon the pointer or the keyboard is on.
- views/ has the drawings and the controls, with their styles beside them.

The page uses Stet's look, icons, dialog, shortcuts and tooltips, and extra/tree_view for the chart.
It leaves extra/undo, because a flight already keeps its moves for the tracks, the hints and the
proofs. It leaves tabs, because both pictures have to be seen at once, and toasts, because a hint
has to stay until the next move.
