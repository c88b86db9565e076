# Fence Posts on a Slope

A fence planner for a hilly yard with a dog in it. It spaces posts between corners and gates and
around tree roots, steps level panels down the slope, and finds the gaps that the dog could slip
under and the gates that would swing into the ground, the fence or a tree. Then it lists what to
buy, cut and dig, and prices each way of closing the gaps.

It's a web page with no server, written in Stet. Stet's pages are experimental, and this one has
only been tried in Chromium.

    stet run --watch     # serves it at http://127.0.0.1:8080
    stet prove           # proves the claims
    stet test            # needs Node 22.15 or later, and Chromium
    stet test --scripts  # also prints the built page to PDF, and reads its tables back
    stet release         # writes the site to site/dist

## Using it

1. Play with the example, or start an empty yard in meters or in feet from the **Yard** menu.
2. With **Line**, click each corner. Then select a run to type its exact length.
3. Select each corner and type its ground height. Use **Height** for dips and humps.
4. Add gates and trees, and drag them about. Dragging a post pins it.
5. Mend what's red. Where another post, a rehung gate, gravel boards, narrower bays or a sill would do
   it, there's a button. Measure wherever the page is in doubt.
6. Type your prices, if you like, and choose among the **Ways to close the gaps**.
7. Turn on **Round post marks** for places that are easy to find on a tape.
8. Copy the shopping list with its costs, or print it with each post's length and each panel's trim.
   Every table prints whole, whichever tab is open and wherever you've scrolled.

The plan is kept in the browser, and can be saved to a file. Undo lasts until the page is reloaded,
and the **Yard** menu keeps the last ten yards that were replaced.

From the keyboard, Enter on a piece goes to its measurements, or uses the chosen tool on its middle.

When the page puts you in a field, what you type replaces its value, and if you type nothing, the value
stays. It's the same for a second try at a length, after Enter. Click in a field to change part of it.

A height counts as measured only if you typed it. A new one's field starts empty, with the estimate as a
hint. It joins the plan once you enter a value that's accepted, even one that equals the estimate, and
one Undo removes it with its value. If you leave without one, the plan is as it was. Heights in plans
that are already saved stay as they are.

With **Height**, a click or tap that lands on the line never picks a height that's off the line, at any
zoom. To change that one, use **Select**, or press Enter on it. A click near a corner, or near a height
that's on the line, picks it, so zoom in to measure close beside one.

## Closing gaps, and what it costs

Three switches close gaps. Each is offered above the problems just when turning it on would leave
fewer gaps reported. They and the prices are part of the plan, so they're saved and can be undone.
New yards and older plans have narrower bays and sills off, and no prices.

- **Gravel boards** go under the panels that still have an unsafe gap.
- **Narrower bays** respace each stretch between corners, pins and gate posts, in either style. Of the
  spacings with no bay under 400 mm (12") and no more posts in roots than usual, the stretch takes one
  with the fewest unsafe gaps before boards, and then the fewest bays. They're even if that does as
  well. If that's no fewer gaps, the usual spacing stays. Nothing is pinned.
- **A sill** goes under a gate with an unsafe gap. Its top is at the gateway's highest ground, and it
  has the fewest 150 mm (6") timbers that reach the lowest. If that's over two, or the clearance itself
  is unsafe, there's no sill, and the report says why. It doesn't change how the gate hangs or jams.

A price is from 0 to 99999.99, with two decimals at most and no currency, or else blank. Posts are
priced by the meter or foot, as bought. Each priced row's cost is rounded once to hundredths, halves
up, and the total is their sum. If anything on the list has no price, it's named in place of the
total. With no prices at all, the list says nothing about costs.

If the usual spacing without boards leaves an unsafe gap under a panel, the page compares four ways:
neither, boards, narrower bays and both, each with sills as they're set. If all four have totals, the
best has the fewest gaps, then the lowest total, and then comes first in that order.

## Round post marks

With **Round post marks** on, the fence is spaced as usual, and then each post that the planner placed
goes to the nearest centimeter (half inch) from its run's first corner, or if it's halfway, to the
farther. Corners, pins and gate posts stay, and nothing is pinned. No post is added or removed, or moves
by as much as a centimeter (half inch). Everything else goes by where the posts then stand, so with the
usual spacing, a gap that was just safe may become unsafe, and is reported. The switch is saved and can
be undone, and is off in new yards and older plans.

Three rules outrank the nearest mark. Where it would break one, a post takes the round mark on its
other side, or if that won't do either, stays where it was.

- **No bay is wider than a panel,** or closes up altogether. So with whole panels after a pin at
  3.205 m, the next post goes from 5.135 to 5.13 m, and not 5.14.
- **Holes miss the roots.** The spacing often stands a post at their very edge, and rounding doesn't
  push it in.
- **Narrower bays do no harm.** A stretch that they respaced is always rounded so as to open no unsafe
  gap, and to make no bay under 400 mm (12").

Each stretch gets as many posts on round marks as these allow, and then as many on their nearest. In a
tie, the post nearer the first corner has first choice. The page doesn't say when a post couldn't be
rounded, or why.

## The rules, and what's proved

Lengths are whole millimeters, or whole eighths of an inch, so sums are exact. The page only ever
shows a `Fence` (site/src/rules/fence.stet), whose type carries the rules about its posts, panels and
gates. promises.stet, beside it, proves what those come to for corners, pins, gates, bays and
boards.

Below, a *mark* is a distance along a run, and a *bay* is the space that one panel fills. A *stretch*
goes from one fixed post (a corner, a pin or a gate's post) to the next. The first seven rules hold
however the switches are set.

| Rule | Proved | Only tested |
|-|-|-|
| Pinned posts never move | Each pin is on a run, and has a post at its mark. Reshaping the line, making a fix, or moving or removing another piece leaves each pin as it was. | Finding a pin's mark, and that the page's controls do nothing else to the pins. |
| No bay is wider than a panel | Every opening is at most a panel wide, or is one of the plan's gates. Each of those gates has an opening of its own, at its mark and of its width. | Where a dragged or carried gate lands, and that adding or removing a corner leaves the other gates in place. |
| Bays, posts and gates add up to each run | They do so exactly, in an unbroken row from corner to corner. So do the figures for the Runs table. | Measuring a run from its corners. |
| A corner post is counted once, and is long enough | Each corner has just one post, and so does each end of an open fence. Every post reaches the top and the bottom of what hangs on both sides of it. | Refusing a line that touches itself, and finding the posts that are too near another run. |
| Posts are deep enough | Each goes at least the least hole depth into the ground at its own mark, and at least a third of it is buried. | |
| No gap is missed | A run's ground goes straight between its corners' heights and those that count as on it. Each panel and gate hangs just the clearance above the highest ground between its posts, and its gap goes down to the lowest. A gap over that ground is reported just when it's over the safe size and has neither gravel boards nor a sill. | Which heights are near a run, and at what mark. The estimate for a corner that has no height. Naming those corners, and the heights left out, when there's no gap. |
| Green means measured | Once a fence has two heights, its verdict is safe just when it has no reported gap, no doubt, and a typed height at every corner. Every doubt that's found is listed, and no other. | Finding the doubts and their marks, which is compared with the rule worked by hand. The verdict's words and color. That a height gets into the plan only by being typed. |
| Measuring on the line keeps the heights off it | For a click within reach of the line, at any zoom, the height that's picked is either a new one or one that counts as on the line. | Which heights count as on the line, and that the right one is picked when there is one, which are compared with the rule worked by hand. Picking corners, and that the typed value goes to what was picked. |
| Boards have posts to be fixed to | With boards on, an unsafe gap under a panel gets them just when they can reach its lowest ground without going below the foot of either post, and then gets the fewest that do. The Panels table has that number, and the shopping list has their total. They're offered just when a reported gap could take them. | |
| A sill closes its gap | With sills on, an unsafe gap under a gate gets one just when the clearance is safe and two timbers reach its lowest ground, and then gets the fewest that do. The list has them all, by width. They're offered just when a reported gap could take one. | Naming their gates, and saying why there's no sill. That gates hang and jam as they would without. |
| Narrower bays do no harm | A stretch either keeps its usual spacing, or gets one with fewer unsafe gaps, no more posts in roots, and no bay under 400 mm (12"). The planner checks its answer for these each time. Rounding keeps the new bays that wide, and each that's safe without round marks is safe with them. | That the search finds the fewest gaps and then bays, and prefers even ones, which is compared with trying every bay on tiny stretches. That the whole fence has no more reported gaps or posts in roots. When they're offered. |
| Rounding only nudges posts | A stretch keeps its number of posts, and its two fixed ones stay. Any other post stays, or goes to a round mark that's under a centimeter (half inch) away, and never from clear ground into roots. With the usual spacing, all its posts go to their nearest marks, unless a bay wouldn't fit or a post would enter roots. | Which posts give way in that case, which is compared with trying every way on tiny stretches. The same goes for which marks a narrowed stretch takes. |
| The total is the sum of the rows | A row costs its count times its price, or for posts, their length as bought times theirs, to the nearest hundredth, halves up. There's a total just when every row has a cost, and it's exactly their sum. | Reading a price, which price each kind of row takes, and naming what has none. |
| A way gives what it showed | There's a best way just when all have totals, and it has the fewest gaps, then the lowest total, and then comes first. | Each way's gaps, posts and total, and when the ways are shown, which are compared with building each way afresh in random yards. |
| No jammed gate is missed | A gate is reported just when its bottom is below the estimated ground at some tenth of its leaf, tried every 5°, or below a height that was typed inside its sweep, or when its leaf is found to touch another run or a trunk. A rehanging that's offered passes the same check, and changes only that gate's hinge and swing. | Where the leaf is, what's inside its sweep, where it touches a run or a trunk, the estimate, and the angle, cause and height that are reported. That a rehanging is offered if one would work. |
| Holes miss the roots | A post is reported just when it's on a part of its run where a hole was found to meet roots. | Finding those parts. That the spacing puts as few posts in them as it can, and then uses the fewest posts, which is compared with a search of every mark. |
| You don't buy short | The shopping list counts every post, at a length that's enough. The Posts table has each post once, cut from stock that's long enough. The Panels table has each bay, with the trim that makes a panel fit. The list has a panel for each bay, and the fewest bags that hold the concrete. | The concrete's volume, and the list's gates and notes. |

The proofs stop in four places, past which there are only tests:

- **Geometry.** The claims use the code's own floating-point functions to turn points into marks and
  back. So tape_measure.tests measures random yards with other arithmetic.
- **From the switches to each stretch.** Narrower bays and rounding are proved for one stretch at a
  time. It's only tested that they're applied just when they're switched on, and that they're given the
  right ground, roots, safe gap, narrowest bay and size of round mark.
- **Plans that are accepted, and calls that return.** Random yards and edits test that a sensible plan
  is accepted, that nothing panics, and that **Add a post** can be built and closes its gap.
- **The page.** No claim covers reading what's typed, showing or printing the figures and tables, the
  drawings, dragging, saving or Undo. test/printout.mjs prints long fences to PDF, and finds every row.
  A printout's colors have no test either, and were only checked in pictures.

Two known bugs are in the page, and REVIEWS.md has the details, as bugs 5 and 6:

- In the side view, a gate that's dragged by its post jumps the other way, by about half its width.
- A corner that's added at a typed height asks for a height, and then refuses it. Remove the other
  height first.

The limits on a plan's size and settings are checked at run time, for every edit and every file.

## What it decides for you

- A run is measured between the centers of its corner posts, so it includes half of each.
- A length of over 1 km (10,416 ft) is refused as too long in any field. If it's a bare number, the page
  says which unit it was read in.
- A pin is a point in the yard. A corner can slide along a pinned run, but a move that takes the line
  more than 2 mm (¼") from the pin is refused. That slack is for rounding on slanted runs.
- Typing a length keeps the run's direction. So typing the last side of a skewed yard changes the
  first, and the page says so.
- A corner's height moves with the corner, but the other heights stay put, as trees do. So correcting a
  length can leave a dip off the line. If it raises no doubt, the verdict can go green, with only a note
  that the height wasn't checked.
- Along a run, the ground goes straight between the heights that are within 300 mm (9") of it. If two
  are abreast, the one nearer the line counts, or in a tie the lower. Elsewhere it's estimated from all
  the heights, so measure beside a gate to be sure of its swing. If they lie in a narrow strip, only
  those that are abreast, and 0.5 m (18") apart, give the slope across it. With none such, the ground is
  taken as level across the strip, and the page doesn't say so. A gate beside a long straight fence can
  then be called clear, though a typed height farther along is uphill of it.
- A height that counts for no run raises a doubt if it's abreast of a run, at most 1 m (3 ft) from it,
  and more than the safe gap below that run's ground. A height that's typed on that run, or at one of
  its corners, within 300 mm (9") of that mark along the run, settles it. A dip that's farther off,
  past a run's end, or counted for another run raises none.
- With no gap, but a doubt or a corner that has no typed height, the verdict is "Measure more to be
  sure". It's only about gaps, so it can be green while a gate jams.
- A gate is checked through a quarter turn, against the ground, the other runs' center lines, and
  trunks, which are all taken as 300 mm (12") across. Its leaf has no thickness, and isn't checked
  against posts or other gates' leaves.
- A jam is reported at the last 5° step before the first thing in the way, or at 0°. Things that stop
  the gate at the same step are tied, and then the ground is named first, a run next and a tree last.
- A bay gets all of its gravel boards or none. They're whole boards, and none may end below the foot of
  either post. Posts aren't lengthened for them, so a gap that's too deep stays reported. A larger
  **Least hole depth** makes room for more.
- If several narrower spacings are as good and even bays aren't, a post that has to be in roots goes as
  near their edge as it can. Then each bay in turn takes as even a share as it can of what's left.
- With **Height**, a click within 9 pixels of the line is on it. A height is on the line if it counts for
  that run's ground, by the 300 mm (9") rule above, and has no nearer one abreast of it.
- A way's gaps are all those that would be reported, including any under gates.
- The ways, and the offer of narrower bays, wait for a drag to end, as the lists do.
- A price is only digits and a point, so "8,35" and "30.000" are refused. One price covers gates of
  every width, and so does a sill timber's.
- **Whole fence** shrinks to fit the window, up to about 110 m in one that's 1400 pixels wide. A longer
  fence, or one long run, scrolls and says so. Where bays are drawn small, some posts' names and the
  dogs are left out, and the gaps' flags stand on end. Choose a run to see it larger.
- Each run is spaced by itself, so at a corner of only a few degrees, a post may be within its own
  width of the other run, and is then reported. A pin that would be on both runs is refused.
- A double gate doesn't slide when the posts' width changes. Its gates share a post, so that edit is
  refused.
- **Add a post** pins one bay, and not its whole run. The posts beyond may shift, or the bay's own may
  get too shallow for the next bay's boards. Any problem that this makes is reported. The new post is a
  pin in the bay's middle, so it isn't rounded.
- Removing a corner removes the gates on its two runs, unless the new line passes through them. The
  corner's height goes too, even from a straight line, so a dip there is lost and the verdict can go
  green. There's no message for either, and Undo brings them back.
- If no panel can bridge some roots, the panel's width wins, and the post in them is reported.
- To miss roots, the usual spacing may make a bay that's too narrow to build, even one whose holes
  overlap. That isn't reported, and nor is a panel that goes through a trunk.
- At least a third of each post is buried. Concrete fills each hole, with nothing added for waste.
- Each bay takes one panel, and offcuts aren't reused.
- A yard keeps the units that it began with, since converting would round its pins to new places.
- A saved plan that can't be read is kept under the storage key `plan.unread`, which only the
  browser's own tools can reach.
- A plan holds up to about 1 km of fence, and 100 each of corners, gates, trees and other heights.
  Dragging is jerky well before that, as with 240 m of fence and 20 trees along one run. With
  100 large trees along one run, each edit takes several seconds, and with 100 gates and 200 heights,
  about ten. Comparing the ways spaces the fence once more after each edit, which doubles the wait for
  those trees. The search for narrower bays adds about half a second for 1 km of slope, and while
  they're on, it runs at each move of a drag too.

## The code

In site/src, rules/ has the plain functions and their claims, drawing/ fits them to the screen,
state/ has the vars, and views/ has the markup.

It uses Stet's look, icons, data_table, gestures, undo, uploads, dialog, menus, tabs, toasts, tooltips
and shortcuts. Its tables draw all their rows, and not just those in view, so that a printout has them.
With 1 km of fence, that adds about a tenth of a second to an edit. It leaves extra/zoomable, which is
for a picture with edges, since a yard has none and its labels have to keep their size. It leaves
extra/panes, since the page scrolls and each drawing fits itself to the window.
