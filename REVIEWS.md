# Reviews

## 2027-01-08, after "Put posts on round marks"

Points are (x, y) in meters, and settings are a new metric yard's. "The level fence" is open, from
(0, 0) to (10, 0), with both heights 0.

### Bugs, worst first

**1. A printout of a fence with 84 posts or more has empty Posts and Panels tables.**

- **Input.** A closed, level yard with corners (0, 0), (50, 0), (50, 40) and (0, 40). Leave the
  shopping list open, as it is at first, and print. A smaller yard gets there too: 30 × 25 m, falling
  2.5 m along its short sides, has 96 posts after "Close gaps with narrower bays".
- **Right answer.** A row for each of the 94 posts and 94 panels. README.md says to "print it with each
  post's length and each panel's trim", and a plan may hold 1 km of fence. These are the sheets that
  someone digs from.
- **What it did.** It printed 12 pages, on which both tables have their headings and no rows. With the
  Posts tab open, it printed the posts and no panels. After scrolling through Posts and then opening
  Panels, it printed the panels and just 26 of the 94 posts, with no warning. Tables of up to 83 rows
  are whole, and so are the larger ones on the screen.
- **To see it,** print for real. I used Chromium's print to PDF (`Page.printToPDF`). A page test's
  `set_printing(true)` finds all 94 rows, and so doesn't show it.

**2. A height that nobody typed counts as measured, and turns the verdict green.**

- **Input.** The level fence has a height of −600 mm at (4, 0.4), so the page says "Measure more to be
  sure" and "Measure the ground on the line, 4 m from A". Choose **Height**, and click the line there.
  Type nothing, and press Escape, as someone might who has yet to go out and measure.
- **Right answer.** Still "Measure more to be sure". README.md says "Green means measured", and that
  it's a height "that's typed" on the run which settles a doubt. The owner's ticket "Stop calling an
  unsound fence sound" says the same.
- **What it did.** At the click, the doubt went, and the verdict became "Your dog can't slip under. No
  gap is over 100 mm." The page's own guess of 0 m is saved and shown just as a measurement is, and it's
  still green after a reload.
- **It can invent gaps too.** On the level fence, click **Height** at (5, 0), type nothing, and then
  correct both corners to 0.3 m. The guess stays at 0, and six gaps are reported on level ground.

### For the owner to decide

Each of these follows README.md, but could hurt a user.

1. **Should rounding be allowed to reopen a gap that narrower bays closed?** An open 15 m fence that
   falls 1 m is green with narrower bays. With round marks too, it has four gaps, which are reported.
   So the user has paid for more posts, and needs boards as well.
2. **Should the page say when a post couldn't be rounded?** With whole panels and 75 mm posts, the level
   fence has posts at 1.905, 3.81, 5.715, 7.62 and 9.52 m with the switch on. Two aren't on round
   marks, since a bay would then be too wide, and nothing says why.
3. **Should a bay that's too narrow to build be reported?** The level fence has a tree at (1.1, 0), whose
   roots reach 0.82 m. To miss them, a post stands 155 mm from corner A, so their 250 mm holes overlap,
   and a whole panel is bought to be trimmed to 55 mm. No problem is listed, for that or for the next
   panel, which goes through the trunk.
4. **Should the verdict stay green when a typed length leaves a dip behind?** A level 10 × 8 m yard has
   a height of −300 mm at (10, 4), and four gaps. Typing 11.1 m for A–B makes it green, with only the
   note "Off the line, so not checked for gaps: Height 1". The owner has kept this once already.
5. **Should removing a corner say that a gate went too?** In that yard, removing B also removes a gate
   on A–B, with no message. Undo brings it back.

### Also tried, with nothing wrong found

- 200 random yards in the built page, in Chromium, with the four switches at random. Their pins, gates,
  bays, gaps, post heights and totals agreed with separate arithmetic, and a chosen way gave what it
  had shown.
- About 58,000 random short runs with trees, dips and pins, in both units, with narrower bays and
  rounding each on and off. Nothing panicked, every offered fix could be built, and narrower bays never
  left more gaps or more posts in roots.
- Odd lengths in both units, and a half-typed field followed by a click, a tap, Escape or Undo.
- A file that's cut short, the same file twice, getting a replaced yard back after a reload, full
  storage, and markup in the dog's name.
- The print styles in dark mode, and 1 km of fence. With 100 trees along it, an edit took 2 to 15 s.

## 2027-01-08, a second look at the same code

This one drove the built page with real mouse, key and touch events in headless Chromium. The window
is 1400 × 900 unless it says otherwise, and the other terms are as above. The code hasn't changed, so
both bugs above are still open.

### Bugs, worst first

**3. What's typed is joined to the field's old value. In feet, that silently gives another length.**

- **Input.** In an empty yard in feet, draw a closed 30 × 20 ft fence, with 0 at each corner. Choose
  **Height**, click A–B 13 ft from A, type `2` without clearing anything, and press Enter.
- **Right answer.** A 2 ft hump, and five gaps of up to 11⅝", as when the field is cleared first. The
  page says "Click where you measured, and type the ground's height", and a bare number is in feet.
- **What it did.** The field read `0'2`, and was saved as 2 inches, with no message. The verdict was
  "Your dog can't slip under".
- **Lengths too.** Select A–B, click **Next run**, type `24` and press Enter. The 20 ft run became 22 ft,
  which is 20' 24".
- **In meters it's refused,** as "“0 m0.6” isn't a length", and the page's guess stays as a measured
  height (bug 2). **Next corner** and Enter on a piece join the text in the same way, if there's a value.

**4. Measuring where a doubt says to overwrites the height that raised it, and can hide gaps.**

- **Input.** A closed yard has corners (0, 0) and (0, 15) at 0.7 m, (20, 0) and (20, 15) at 0, and a
  height of 0 at (4, 0.4). The page says "Measure the ground on the line, 4 m from A". Without zooming,
  choose **Height**, click exactly there, clear the field, and enter `0.47`.
- **Right answer.** A second height, on the line, and two gaps of 129 mm. That's what the same click
  gives after one **Zoom in**. README.md says that a height typed on the run there settles the doubt.
- **What it did.** It added no height, and changed the one at (4, 0.4) from 0 to 0.47 m. So the first
  measurement was lost, and the second wasn't checked for gaps. The verdict became "Your dog can't slip
  under", also after a reload. The page does show Height 1 as selected, and notes that it's off the
  line, but gives no warning.
- **It's easy to meet.** In a level 20 × 15 m yard with a dip at (20, 4), correcting A–B to 20.4 m raises
  a doubt whose click does the same. So does the tap in a 10 × 8 m yard on a phone 390 pixels wide, with
  the dip at (4, 0.4).

**5. In the side view, a gate that's dragged by its post jumps the other way.**

- **Input.** The level fence has a 3 m gate whose first post is at (3, 0). In the side view, drag that
  post 60 pixels to the right, which is about half a meter.
- **Right answer.** The first post follows to about 3.5 m. In the plan view, the gate follows the pointer.
- **What it did.** It went left, to 2 m. After 8 pixels, it's at 1.5 m, or for a 1 m gate, 2.5 m. The
  jump can be seen, and undone.

**6. A corner that's added at a typed height asks for a height, and then refuses it.**

- **Input.** The level fence has boards on and a height of −300 mm at (4, 0), and is green. With
  **Line**, click (4, 0). Then enter `-0.3` for the new corner.
- **Right answer.** Green, since the ground at every corner has been typed.
- **What it did.** It said "Only estimated, so type a height to be sure: Corner B", refused the height
  with "There's already a ground height there", and stayed at "Measure more to be sure". It also listed
  Height 1 as "Off the line". Removing Height 1 first is a way out, which nothing suggests.

### For the owner to decide

6. **Should a gate be called clear when a typed height shows that it opens uphill?** A straight 40 m
   fence has both corners at 0, a height of 200 mm at (25, 2), and a 1 m gate at (10, 0) that opens to
   that side. The page says "Every gate swings clear, going by these heights". Adding a height of 0 at
   (25, 0), which it had already assumed, makes the gate jam at 15°. This is README.md's rule for a
   narrow strip, but the page never says that it knows no slope across the fence.
7. **Should removing a corner from a straight line keep its height?** An open fence goes through (0, 0)
   at 0, (4, 0) at −600 mm and (10, 0) at 0, and has seven gaps. Removing B leaves the line where it
   was, drops the dip with no message, and turns the verdict green. Undo brings it back.

### Also tried, with nothing wrong found

- About 7,300 random clicks, drags, taps, keys and half-typed fields, in 108 sessions on the two example
  yards, 24 of them on a phone's screen. Nothing panicked. Each session undid to its start, redid to its
  end, and showed the same problems, list and settings after a reload. The console only warned, now
  and then after Enter, that there was no "first-field" to focus.
- Two tabs editing in turn, with a half-typed price in one, and one replacing the other's yard.
- A click on a pin that slips by up to 3 pixels, in both drawings, which leaves it where it was.
- Odd prices across a reload, leaving a side open, and sorting the Posts table.
- An A4 printout of a 39-post yard with prices, whose 17 problems run over a page.
