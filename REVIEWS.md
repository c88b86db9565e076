# Reviews

## 2027-01-08, after "Put posts on round marks"

Points are (x, y) in meters, and settings are a new metric yard's. "The level fence" is open, from
(0, 0) to (10, 0), with both heights 0.

### Bugs, worst first

**1. A printout of a fence with 84 posts or more has empty Posts and Panels tables.**

- **Input.** A closed, level yard with corners (0, 0), (50, 0), (50, 40) and (0, 40). Leave the
  shopping list open, as it is at first, and print. A smaller yard gets there too: 30 × 25 m, falling
  2.5 m along its short sides, has 96 posts after "Close gaps with narrower bays".
- **Right answer.** A row for each of the 94 posts and 94 panels. README.md says to "print it with each
  post's length and each panel's trim", and a plan may hold 1 km of fence. These are the sheets that
  someone digs from.
- **What it did.** It printed 12 pages, on which both tables have their headings and no rows. With the
  Posts tab open, it printed the posts and no panels. After scrolling through Posts and then opening
  Panels, it printed the panels and just 26 of the 94 posts, with no warning. Tables of up to 83 rows
  are whole, and so are the larger ones on the screen.
- **To see it,** print for real. I used Chromium's print to PDF (`Page.printToPDF`). A page test's
  `set_printing(true)` finds all 94 rows, and so doesn't show it.

**2. A height that nobody typed counts as measured, and turns the verdict green.**

- **Input.** The level fence has a height of −600 mm at (4, 0.4), so the page says "Measure more to be
  sure" and "Measure the ground on the line, 4 m from A". Choose **Height**, and click the line there.
  Type nothing, and press Escape, as someone might who has yet to go out and measure.
- **Right answer.** Still "Measure more to be sure". README.md says "Green means measured", and that
  it's a height "that's typed" on the run which settles a doubt. The owner's ticket "Stop calling an
  unsound fence sound" says the same.
- **What it did.** At the click, the doubt went, and the verdict became "Your dog can't slip under. No
  gap is over 100 mm." The page's own guess of 0 m is saved and shown just as a measurement is, and it's
  still green after a reload.
- **It can invent gaps too.** On the level fence, click **Height** at (5, 0), type nothing, and then
  correct both corners to 0.3 m. The guess stays at 0, and six gaps are reported on level ground.

### For the owner to decide

Each of these follows README.md, but could hurt a user.

1. **Should rounding be allowed to reopen a gap that narrower bays closed?** An open 15 m fence that
   falls 1 m is green with narrower bays. With round marks too, it has four gaps, which are reported.
   So the user has paid for more posts, and needs boards as well.
2. **Should the page say when a post couldn't be rounded?** With whole panels and 75 mm posts, the level
   fence has posts at 1.905, 3.81, 5.715, 7.62 and 9.52 m with the switch on. Two aren't on round
   marks, since a bay would then be too wide, and nothing says why.
3. **Should a bay that's too narrow to build be reported?** The level fence has a tree at (1.1, 0), whose
   roots reach 0.82 m. To miss them, a post stands 155 mm from corner A, so their 250 mm holes overlap,
   and a whole panel is bought to be trimmed to 55 mm. No problem is listed, for that or for the next
   panel, which goes through the trunk.
4. **Should the verdict stay green when a typed length leaves a dip behind?** A level 10 × 8 m yard has
   a height of −300 mm at (10, 4), and four gaps. Typing 11.1 m for A–B makes it green, with only the
   note "Off the line, so not checked for gaps: Height 1". The owner has kept this once already.
5. **Should removing a corner say that a gate went too?** In that yard, removing B also removes a gate
   on A–B, with no message. Undo brings it back.

### Also tried, with nothing wrong found

- 200 random yards in the built page, in Chromium, with the four switches at random. Their pins, gates,
  bays, gaps, post heights and totals agreed with separate arithmetic, and a chosen way gave what it
  had shown.
- About 58,000 random short runs with trees, dips and pins, in both units, with narrower bays and
  rounding each on and off. Nothing panicked, every offered fix could be built, and narrower bays never
  left more gaps or more posts in roots.
- Odd lengths in both units, and a half-typed field followed by a click, a tap, Escape or Undo.
- A file that's cut short, the same file twice, getting a replaced yard back after a reload, full
  storage, and markup in the dog's name.
- The print styles in dark mode, and 1 km of fence. With 100 trees along it, an edit took 2 to 15 s.
