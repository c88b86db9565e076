# Fence Posts on a Slope

A fence planner for a hilly yard with a dog in it. It spaces posts between corners and gates and
around tree roots, steps level panels down the slope, and finds the gaps that the dog could slip
under and the gates that would swing into the ground. Then it lists what to buy, cut and dig.

It's a web page with no server, written in Stet. Stet's pages are experimental, and this one has
only been tried in Chromium.

    stet run --watch    # serves it at http://127.0.0.1:8080
    stet prove          # proves the claims
    stet test           # needs Node 22.15 or later, and Chromium
    stet release        # writes the site to site/dist

## Using it

1. Play with the example, or start an empty yard in meters or in feet from the **Yard** menu.
2. With **Line**, click each corner. Then select a run to type its exact length.
3. Select each corner and type its ground height. Use **Height** for dips and humps.
4. Add gates and trees, and drag them about. Dragging a post pins it.
5. Mend what's red. Where another post, a rehung gate or gravel boards would do it, there's a button.
6. Copy the shopping list, or print it with each post's length and each panel's trim.

The plan is kept in the browser, and can be saved to a file. Undo lasts until the page is reloaded.

## The rules, and what's proved

Lengths are whole millimeters, or whole eighths of an inch, so sums are exact. The page only ever
shows a `Fence` (site/src/rules/fence.stet), whose type carries the first four rules. The proofs are
about plans that are accepted, and calls that return. That a sensible plan is accepted, and that
nothing panics, is only tested.

| Rule | Proved | Only tested |
|-|-|-|
| Pinned posts never move | A run has a post at the mark of each pin that's on it. Reshaping the line, or moving or removing another piece, leaves each pin as it was. | Finding a pin's run and mark, and refusing a line that leaves a pin behind. |
| No bay is wider than a panel | Every opening is at most a panel wide, or is one of the plan's gates. | That the spacing misses roots whenever it can, with the fewest posts. It's compared with a search of every mark. |
| Bays, posts and gates add up to each run | They do so exactly, and so do the figures for the Runs table. | Measuring a run from its corners, and writing the figures out. |
| A corner post is counted once, and is long enough | There's one post to each panel or gate, and one more if the line is open. Each reaches the top and the bottom of what hangs on both sides of it. | Refusing a line that touches itself, and grouping the posts in the shopping list. |
| No gap is missed | No ground between a panel's ends is lower than its reported gap says. Each gap over the safe size is reported, unless it's under a panel and gravel boards are on. | Getting the ground and the panel's ends from the plan, and counting the boards. |
| You don't buy short | A stock length is never less than the length that it's chosen for. The bags are the fewest that hold the concrete. | The concrete's volume. |

Gate swings, the fixes, both drawings, dragging, saving and Undo are only tested.

## What it decides for you

- A run is measured between the centers of its corner posts, so it includes half of each.
- A pin is a point in the yard. A corner can slide along a pinned run, but a move that takes the line
  more than 2 mm (¼") from the pin is refused. That slack is for rounding on slanted runs.
- Along a run, the ground goes straight between the heights that are within 300 mm (9") of it.
  Elsewhere it's estimated from all the heights, so measure beside a gate to be sure of its swing.
- A gate is checked every 5° through a quarter turn, against the ground and nothing else.
- If no panel can bridge some roots, the panel's width wins, and the post in them is reported.
- At least a third of each post is buried. Concrete fills each hole, with nothing added for waste.
- Each bay takes one panel, and offcuts aren't reused.
- A yard keeps the units that it began with, since converting would round its pins to new places.
- A plan holds up to about 1 km of fence, and 100 each of corners, gates, trees and other heights.
  Dragging is jerky well before that, as with 240 m of fence and 20 trees along one run.

## The code

In site/src, rules/ has the plain functions and their claims, drawing/ fits them to the screen,
state/ has the vars, and views/ has the markup.

It uses Stet's look, icons, data_table, gestures, undo, uploads, dialog, menus, tabs, toasts,
tooltips and shortcuts. It leaves extra/zoomable, which is for a picture with edges, since a yard has
none and its labels have to keep their size. It leaves extra/panes, since the page scrolls and each
drawing fits itself to the window.
