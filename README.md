# Fence Posts on a Slope

This page plans a fence for a hilly yard with a dog in it. You draw the line, type a few ground
heights, and add your gates and trees. It spaces the posts around the roots, steps level panels down
the slope, and finds the gaps that the dog could slip under and the gates that would jam. Then it lists
what to buy, cut and dig, and prices each way of closing the gaps.

It has no server, and is written in Stet. Stet's pages are experimental, and this one has only been
tried in Chromium.

## Plan a first fence

With Stet and Node 22.15 or later, run this in the project's folder, and open http://127.0.0.1:8080.

    stet run --watch

The page opens on an example yard. These steps replace it with 10 m of fence that falls half a meter.

1. In the **Yard** menu, choose **Empty yard in meters**.
2. Click the lawn, click again well to the right, and click that second corner once more to finish.
3. Click the length that's written under the line. Replace the **Run length** with `10`, and press
   Enter.
4. Click corner **A**, and enter `0.5` as its **Ground height**. Click **Next corner**, and enter `0`.
5. The page now says "Your dog could slip under in 6 places". The first is a "108 mm gap under panel
   A–A1", and in a new yard, only 100 mm is safe.
6. Click **Close gaps with gravel boards**. The verdict turns green: "Your dog can't slip under".
7. The shopping list is below the drawings, and **Copy list** gives you this:

```
7 × Post, 2.1 m long, 100 mm square. For A, A1, A2, A3, A4, A5, B.
6 × Panel, 1.83 m wide, 1.2 m high. Trim 6 of them, to 1.566 m (×2), 1.567 m (×4).
6 × Gravel board, 1.83 m long, 150 mm high. To dig in under the panels with gaps.
16 × Concrete, 25 kg bag. 178 liters for 7 holes.
```

For your own yard, click each corner with **Line**, and use **Height** for the dips and humps. Add
gates and trees, and drag them into place. Mend what's red, and measure wherever the page is in doubt.
You can then type your prices, choose among the **Ways to close the gaps**, and turn on **Round post
marks** for places that are easy to find on a tape. **Print**, in the **Yard** menu, gives each post's
length and each panel's trim.

## What's proved, and what's only tested

A *run* goes from one corner to the next, and a *mark* is a distance along it. A *bay* is the space
that one panel fills. A *pin* is a post that you've fixed in place. A *stretch* goes from one fixed
post (a corner, a pin or a gate's post) to the next.

What's proved holds for every plan, and what's tested has been tried on examples and random yards.
[The rules](#the-rules) give the details of each promise.

**Pinned posts never move.** It's proved that each pin has a post at its mark, and that reshaping the
line, making a fix, or moving or removing another piece leaves it as it was. Finding its mark is only
tested, and so is that the page's controls do nothing else to the pins.

**The fence fits together.** It's proved that no bay is wider than a panel, and that each gate has an
opening of its own, at its mark and of its width. Bays, posts and gates are proved to add up exactly to
each run, in an unbroken row, and so are the figures for the Runs table. Measuring a run from its
corners is only tested. So is where a gate lands when it's dragged, or when a corner is moved, added or
removed.

**The posts are sound.** It's proved that each corner, and each end of an open fence, has just one
post, and that every post is long enough and deep enough. Refusing a line that touches itself is only
tested, and so is finding the posts that are too near another run.

**No gap is missed.** It's proved that each run's ground follows the heights that count for it, that
each panel and gate hangs over that ground as it should, and that just the unsafe gaps that are left
open get reported. Finding which heights are near a run, and at what mark, is only tested. So are
estimating a corner's height, and naming the estimated corners and the heights that were left out.

**Green means measured.** It's proved that the verdict is safe just when its rule says so, and that
every doubt that's found is listed, and no other. Finding the doubts is only tested, against the rule
worked by hand. So are the verdict's words and color, and that a height only gets into the plan by
being typed.

**Measuring on the line keeps the heights off it.** It's proved that a click on the line picks either a
new height or one that counts as on the line. Which heights count, and that the right one is picked,
are only tested against the rule worked by hand. Picking corners is only tested too, and so is that
the value goes to what was picked.

**Boards and sills close their gaps.** It's proved that a gap gets them just when their rules allow,
that it gets the fewest that will do, and that they're offered just when they'd help. The shopping list
is proved to have them all, and the Panels table to have each bay's boards. Naming a sill's gate and
saying why there's no sill are only tested, as is that a sill changes nothing else about its gate.

**Narrower bays do no harm.** It's proved that a stretch either keeps its usual spacing, or gets one
with fewer unsafe gaps, no more posts in roots and no bay that's too narrow. That's because the planner
checks its answer each time. It's also proved that rounding keeps the new bays that wide, and opens no
gap in them. That the search finds the best spacing is only tested, against trying every bay on tiny
stretches. So is when they're offered, and that the whole fence has no more gaps or posts in roots.

**Rounding only nudges posts.** It's proved that a stretch keeps its number of posts and its two fixed
ones, and that any other post stays or goes to a round mark beside it, and never from clear ground into
roots. With the usual spacing, they're proved to go to their nearest marks whenever all of them can.
Which marks they take otherwise, or in a narrowed stretch, is only tested, against trying every way on
tiny stretches.

**No jammed gate is missed.** It's proved that a gate is reported just when one of its checks finds
something in the way. A rehanging that's offered is proved to pass those checks, and to change only
that gate's hinge and swing. Where the leaf is, what it sweeps over or touches, and the estimate of the
ground are only tested. So are the angle, cause and height in the report, and that a rehanging is
offered if one would work.

**Holes miss the roots.** It's proved that a post is reported just when it's on a part of its run where
a hole was found to meet roots. Finding those parts is only tested, and so is that the spacing avoids
them as well as it can, which is compared with a search of every mark.

**You don't buy short.** It's proved that the shopping list has every post at a length that's enough, a
panel for each bay, and the fewest bags that hold the concrete. The Posts table is proved to have each
post once, cut from stock that's long enough, and the Panels table to have each bay, with the trim that
makes a panel fit. The concrete's volume, and the list's gates and notes, are only tested.

**The costs add up.** It's proved that each row's cost and the total follow their rules, and that the
best way is chosen by its rule. Reading a price, which price each kind of row takes, and naming what
has none are only tested. So are each way's figures and when the ways are shown, which are compared
with building each way afresh.

All of these proofs stop in four places, past which there are only tests:

- The claims use the code's own floating-point functions to turn points into marks and back. So
  tape_measure.tests measures random yards with other arithmetic.
- Narrower bays and rounding are proved for one stretch at a time. It's only tested that they're
  applied just when they're switched on, and that they're given the right ground, roots, safe gap,
  narrowest bay and size of round mark.
- The claims are about plans that are accepted, and calls that return. Random yards and edits test
  that a sensible plan is accepted, that nothing panics, and that **Add a post** closes its gap.
- No claim covers reading what's typed, showing or printing the figures and tables, the drawings,
  dragging, saving or Undo. test/printout.mjs prints long fences to PDF, and finds every row. A
  printout's colors have no test, and were only checked in pictures.

## Two known bugs

For each, start with the first fence above, but give both its corners a height of 0.

**In the side view, a gate that's dragged by its post jumps the other way,** by about half its width.
Add a gate, and set its **Opening** to 3 m and its **First post from A** to 3 m. In the side view, drag
that post about half a meter to the right. It should follow to about 3.5 m, but goes left, to about
2 m. Undo puts it back, and in the plan view it follows the pointer.

**A corner that's added at a typed height asks for a height, and then refuses it.** With gravel boards
on, use **Height** to enter `-0.3` on the line, 4 m from A. With **Line**, click that same point. The
verdict should stay green, but becomes "Measure more to be sure", with corner B only estimated and
Height 1 off the line. Entering `-0.3` for B gives "There's already a ground height there". The way out
is to remove Height 1 first.

## The rules

A length in parentheses is the one for a yard in feet.

### Lengths and typing

- Lengths are whole millimeters, or whole eighths of an inch, so sums are exact. A yard keeps the units
  that it began with, since converting would round its pins to new places.
- A length of over 1 km (10,416 ft) is refused as too long in any field. If it's a bare number, the
  page says which unit it was read in.
- When the page puts you in a field, or you try a length again after Enter, what you type replaces the
  value. If you type nothing, the value stays. Click in a field to change part of it.
- Enter on a piece goes to its measurements, or uses the chosen tool on its middle.

### The line and its pins

- A run is measured between the centers of its corner posts, so it includes half of each. A line that
  touches itself is refused.
- Typing a run's length keeps its direction. So typing the last side of a skewed yard changes the
  first, and the page says so.
- Removing a corner removes its height, and the gates on its two runs unless the new line passes
  through them. So even on a straight line, a dip can be lost and the verdict can go green. There's no
  message, and Undo brings them back.
- Dragging a post pins it. A pin is a point in the yard, so a corner can slide along a pinned run, but
  a move that takes the line more than 2 mm (¼") from the pin is refused. That slack is for rounding on
  slanted runs. At a very sharp corner, a pin that would be on both runs is refused too.

### Heights and the ground

- A height counts as measured only if you typed it. A new one's field starts empty, with the estimate
  as a hint. It joins the plan once you enter a value that's accepted, even one that equals the
  estimate, and one Undo removes it. If you leave without a value, the plan is as it was.
- A height is *on the line* if it's within 300 mm (9") of a run. Of two that are abreast, the one
  nearer the line counts, or in a tie the lower. A run's ground goes straight between its corners'
  heights and these.
- Elsewhere, and at a corner with no height, the ground is estimated from all the heights, so measure
  beside a gate to be sure of its swing. If the heights lie in a narrow strip, only those that are
  abreast, and 0.5 m (18") apart, give the slope across it. With none such, the ground is taken as
  level across the strip, and the page doesn't say so. A gate beside a long straight fence can then be
  called clear, though a typed height farther along is uphill of it.
- With **Height**, a click or tap near a corner or another height picks that one, so zoom in to measure
  close beside it. But one that's within 9 pixels of the line, at any zoom, never picks a height that's
  off the line, or that has a nearer one abreast of it. To change that height, use **Select**, or press
  Enter on it.
- A corner's height moves with the corner, but the other heights stay put, as trees do. So correcting a
  length can leave a dip off the line. If it raises no doubt, the verdict can go green, with only a
  note that the height wasn't checked.

### Posts and panels

- The usual spacing puts as few posts in tree roots as it can, and then uses the fewest posts. No bay
  is wider than a panel, so if none can bridge some roots, a post goes in them, and is reported.
- To miss roots, the usual spacing may make a bay that's too narrow to build, even one whose holes
  overlap. That isn't reported, and nor is a panel that goes through a trunk.
- Each run is spaced by itself, so at a corner of only a few degrees, a post may be within its own
  width of the other run, and is then reported.
- Each panel and gate hangs level, just the ground clearance above the highest ground between its
  posts.
- Each post reaches the top and the bottom of what hangs on both sides of it. It goes at least the
  **Least hole depth** into the ground at its own mark, and at least a third of it is buried.

### Gaps, doubts and the verdict

- The gap under a panel or a gate goes down to the lowest ground between its posts. It's unsafe if it's
  over the **Largest safe gap**, and is then reported unless it has gravel boards or a sill.
- A height that counts for no run raises a *doubt* if it's abreast of a run, at most 1 m (3 ft) from
  it, and more than the safe gap below that run's ground. A height that's typed on that run, or at one
  of its corners, within 300 mm (9") of that mark along the run, settles it.
- Once a fence has two heights, its verdict is green just when it has no reported gap, no doubt, and a
  typed height at every corner. With no gap, but a doubt or an estimated corner, it's "Measure more to
  be sure". The verdict is only about gaps, so it can be green while a gate jams.

### Closing gaps

Gravel boards, narrower bays and sills each have a switch, which is offered above the problems just
when turning it on would leave fewer gaps reported.

- **Gravel boards** go under a panel that still has an unsafe gap. It gets the fewest whole boards that
  reach its lowest ground, or none at all if they'd end below the foot of either post. Posts aren't
  lengthened for them, but a larger **Least hole depth** makes room for more.
- **Narrower bays** respace each stretch, whichever style of spacing is chosen, and pin nothing. Of
  the spacings with no bay under 400 mm (12") and no more posts in roots than usual, the stretch takes
  one with the fewest unsafe gaps before boards, and then the fewest bays. If that's no fewer gaps, the
  usual spacing stays. The bays are even if that does as well. Otherwise, a post that has to be in
  roots goes as near their edge as it can, and then each bay in turn takes as even a share as it can of
  what's left.
- **A sill** goes under a gate with an unsafe gap, and doesn't change how the gate hangs or jams. Its
  top is at the gateway's highest ground, and it has the fewest 150 mm (6") timbers that reach the
  lowest. If that's over two, or the clearance itself is unsafe, there's no sill, and the report says
  why.
- **Add a post** is a button on one gap, and is only offered if it closes that gap. It pins that bay,
  and not its whole run, with the new pin in its middle. The posts beyond may shift, or the bay's own
  may get too shallow for the next bay's boards. Any problem that this makes is reported.

### Round post marks

With this switch on, the fence is first spaced as it would be without. Then each post that the planner
placed goes to the nearest centimeter (half inch) from its run's first corner, or if it's halfway, to
the farther. Corners, gate posts and pins stay, including those from **Add a post**, and nothing is
pinned. No post is added or removed, or moves by as much as a centimeter (half inch).

Three rules outrank the nearest mark. Where it would break one, a post takes the round mark on its
other side, or if that won't do either, stays where it was. The page doesn't say when that happens.

- No bay gets wider than a panel, or closes up altogether. So with whole panels after a pin at
  3.205 m, the next post goes from 5.135 to 5.13 m, and not 5.14.
- No post is pushed into roots, though the spacing often stands one at their very edge.
- A stretch that narrower bays respaced gains no unsafe gap, and no bay under their least width.

Each stretch gets as many posts on round marks as these allow, and then as many on their nearest. In a
tie, the post nearer the first corner has first choice. Everything else goes by where the posts then
stand, so with the usual spacing, a gap that was just safe may become unsafe, and is reported.

### Gates

- A gate is checked through a quarter turn. It jams if its bottom is below the estimated ground at some
  tenth of its leaf, tried every 5°, or below a height that was typed inside its sweep. It also jams if
  it touches another run's center line, or a trunk, which is always taken as 300 mm (12") across. Its
  leaf has no thickness, and isn't checked against posts or other gates' leaves.
- A jam is reported at the last 5° step before the first thing in the way, or at 0°. If several things
  stop the gate at the same step, the ground is named first, a run next and a tree last.
- If another hinge or swing would let the gate open, a button rehangs it.
- The two halves of a double gate share a post, and don't slide when the posts' width changes, so that
  edit is refused.

### The shopping list and its costs

- Each bay takes one panel, and offcuts aren't reused. Concrete fills each hole, with nothing added for
  waste.
- A price is blank, or from 0 to 99999.99. It's only digits and a point, with two decimals at most and
  no currency, so "8,35" and "30.000" are refused. Posts are priced by the meter or foot, as bought.
  One price covers gates of every width, and so does a sill timber's.
- A row costs its count, or its posts' length, times its price, rounded once to hundredths with halves
  up. The total is the sum of the rows. If anything on the list has no price, it's named in place of
  the total, and with no prices at all, the list says nothing about costs.
- If the usual spacing without boards leaves an unsafe gap under a panel, the page compares four ways:
  neither, boards, narrower bays and both, each with sills as they're set. A way's gaps are all those
  that would be reported, including any under gates. If all four have totals, the best has the fewest
  gaps, then the lowest total, and then comes first in that order.

### Showing, printing and saving

- In the side view, **Whole fence** shrinks to fit the window, up to about 110 m in one that's 1400
  pixels wide. A longer fence, or one long run, scrolls and says so. Where bays are drawn small, some
  posts' names and the dogs are left out, and the gaps' flags stand on end. Choose a run to see it
  larger.
- The lists, the ways and the offer of narrower bays wait for a drag to end.
- Every table prints whole, whichever tab is open and wherever you've scrolled. The shopping list has
  its costs when it's copied or printed.
- The plan is kept in the browser, and can be saved to a file. Undo lasts until the page is reloaded,
  and the **Yard** menu keeps the last ten yards that were replaced.
- The switches and the prices are part of the plan, so they're saved and can be undone. A new yard has
  every switch off and no prices, and so does an older plan for those that it lacks.
- A saved plan that can't be read is kept under the storage key `plan.unread`, which only the browser's
  own tools can reach.

### Size and speed

- A plan holds up to about 1 km of fence, and 100 each of corners, gates, trees and other heights. The
  limits on its size and settings are checked for every edit and every file.
- Dragging is jerky well before that, as with 240 m of fence and 20 trees along one run. With 100 large
  trees along one run, each edit takes several seconds, and with 100 gates and 200 heights, about ten.
  Comparing the ways spaces the fence once more after each edit, which doubles the wait for those
  trees.
- The search for narrower bays adds about half a second for 1 km of slope, and while they're on, it
  runs at each move of a drag too. Drawing every row of the tables, so that they print, adds about a
  tenth of a second to an edit of 1 km.

## The code

    stet prove           # proves the claims
    stet test            # runs the tests, some of them in Chromium
    stet test --scripts  # also prints the built page to PDF, and reads its tables back
    stet release         # writes the site to site/dist

In site/src, rules/ has the plain functions and their claims, drawing/ fits them to the screen,
state/ has the vars, and views/ has the markup. These are the places to start:

- The page only ever shows a `Fence`, from rules/fence.stet, whose type carries the rules about its
  posts, panels and gates. promises.stet proves what those come to.
- run_layout.stet places a run's posts, a stretch at a time, by spacing.stet, narrowing.stet and then
  rounding.stet.
- problems.stet finds what's wrong, and fixes.stet says what to offer. boards.stet and sills.stet have
  the rules for each of those.
- heights.stet says whether a height is on the line, and state/measuring.stet adds one.
- state/focus.stet says what a new field or drawing has to do about the focus.

A spec function or a test's slow model may look like a copy of the code that it checks. Keep the two
apart, or one slip would change both.

The page uses Stet's look, icons, data_table, gestures, undo, uploads, dialog, menus, tabs, toasts,
tooltips and shortcuts. It leaves extra/zoomable, which is for a picture with edges, since a yard has
none and its labels have to keep their size. It leaves extra/panes, since the page scrolls and each
drawing fits itself to the window.
