# Sandbags Between Balloons

A puzzle in a web page. A fleet of balloons rides five layers of wind, and your only move is to drop
a sandbag. The giver rises, a balloon that catches the bag sinks, and then everyone drifts. Bring
them all over their own fields at the same time, in as few drops as you can.

Press a balloon or its button to drop a bag, or use the keys 1 to 4. Point at one to see its drop
first. Undo, Restart and Hint are free. There's a tour of 18 flights, a flight for each day, and
99,999 wild ones, and each has an address to share. Your best results stay in your browser, but a
reload starts the flight in progress again.

It's written in Stet, whose pages are experimental, and has only been tried in Chromium.

    stet run --watch    # serves it at http://127.0.0.1:8080
    stet test           # needs Node 22.15 or later, and Chromium
    stet prove
    stet release        # writes the site to site/dist

## The rules

- A balloon holds 0 to 4 bags, and that number alone fixes its height.
- A dropped bag goes to the highest balloon directly below, or is gone for good if there's none.
- After the bag has fallen, every balloon drifts one square with the wind at its new height.
- The fleet is home when every balloon is over its own field at once, at any height.
- The map and the side view always show the same positions.

Where SPEC.md is silent, the page decides:

- Every move is a drop. There's no waiting, since the drop is the fleet's only control.
- Each layer's wind stays the same for a whole flight. A drop changes which winds carry the fleet.
- Mountains stop whichever part of a drift would leave the valley.
- A drop is refused if its catcher already has four bags, since a fifth would ground it.
- Balloons may share a square and a layer. If two such are below, the earlier in the fleet catches.
- Par is the fewest drops possible. It earns three stars, one or two more earn two, and any other
  way home earns one.

## What's proved

These hold for every fleet and every set of winds.

- **A move** follows the rules above: who catches, who rises and sinks, where each balloon drifts,
  and exactly when a drop is refused. No bag comes from nowhere or goes sideways or upward, and only
  an uncaught one is lost. Which way each named wind blows is only tested.
- **A flight** is always a chain of allowed drops, with none after the fleet is home. Going back
  restores an earlier position exactly. A fleet is only called stranded when it has no bags left,
  and no flight can go on for ever.
- **The solver** always ends. Its route leads home and no shorter one does, and it only finds none
  when there is none. So a hint starts a shortest way home, and never takes back more drops than it
  has to. Putting a hint into words is only tested.
- **A daily or wild flight** can be flown at its par, and not in fewer drops. That making one up
  always finishes is only tested. The tour's pars are written by hand, and tested against the solver.
- **Recording a result** never loses an earlier one or makes it worse. Saving it is only tested.
- **The places worked out for the two pictures** agree for balloons at rest: two line up in the side
  view exactly when they share a spot on the map, and the one with fewer bags is higher. That leaves
  out the small nudge which keeps balloons on one square from hiding each other.

## What's only tested

No proof says what a view draws. Page tests fly the whole tour, and read the map, the side view and
the buttons back after every move. They compare the two pictures in each frame of a few moves,
including interrupted ones. They also cover previews, hints, stars, saving, two tabs, addresses, the
keyboard, three sizes of window, and random presses. The colors and the confetti were only looked
at, and nobody has listened to the sounds.

## The code

It's all in site/src.

- rules/ has the game, with no vars or views. Start with fleet.stet.
- scene/ turns a fleet or a move into poses, and poses into points in each picture.
- game.stet has the state. Both pictures are drawn from its one `scene`.
- views/ has the drawings and the controls, with their styles beside them.

The page uses Stet's look, icons, dialog, shortcuts and tooltips. It leaves extra/undo, because a
flight already keeps its moves for the tracks, the hints and the proofs. It leaves tabs, because both
pictures have to be seen at once, and toasts, because a hint has to stay until the next move.
