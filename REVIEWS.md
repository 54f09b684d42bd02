# Reviews

## 2027-01-08, at a00cb2f

### Bugs, worst first

**1. On a touch screen, touching another screen throws away what was just typed, and can hide an overload.**

- **Input:** On the example desk, tap Pen display's Weight and type 11, without pressing Enter. Its
  arm's limit is 9.00 kg. Then tap Color monitor, or its clamp, in the drawing. In a page test, that's
  `add_touch_screen()`, `type("Weight kg", "11")`, `finger_down(css("#stage"), 450.0, 345.0)` and
  `finger_up()`.
- **Right answer:** The weight is kept, and the page says "Pen display weighs 11.00 kg, which overloads
  its 9.00 kg arm." SPEC.md says that an overload is always flagged. The same steps with a mouse give
  that answer, and so does a tap on Color monitor's tab.
- **What it did:** The weight went back to 7.20 with no notice, and the page said "No problems". The
  panel had moved on to Color monitor, so the loss was out of sight. Screen name, Forearm, From the left
  and Across were lost in the same way. The weight was lost in Chromium's touch emulation at widths of
  390, 1024 and 1366.

**2. Undo stops after 1,000 steps, which can lose a replaced desk.** This one is minor.

- **Input:** Rename the example "Ines". Choose New, Example desk and Replace, and the page says "Undo
  goes back to Ines." Nudge a screen 1,000 times with the arrow keys, and then Undo until it's disabled.
- **Right answer:** Ines comes back. README.md says that Undo goes back as far as the last reload, or the
  last change in another tab, and gives no other limit.
- **What it did:** Undo stopped at the example, and Ines was gone.

**3. The fitting sheet prints badly in two small ways.** Both were seen in Chromium's print to PDF.

- **Input:** Print the example's sheet on A4. Then name a screen
  "EIZO_ColorEdge_PROMINENCE_CG3146_grading_suite_2_left", overload it, and print again.
- **Right answer:** The first sheet is one page, since it fills three quarters of one. The second's
  warnings can be read.
- **What it did:** The first came with a blank second page. In the second, the name in each picture's
  warning was printed over that of the next picture.

### For the owner to decide

- **A fitted clamp is checked at the nearest 10 mm mark, and not where it really is.** On the example,
  enter 1444 for Pen display's clamp, tick it, and put the screen at across 994 in Drawing. The field
  changes to 1440 with no message, the sheet says "1440 mm from the left, already fitted", and there are
  "No problems". From 1444 the arm is 4 mm short, as 1440 with across 990 shows. A new clamp can be put
  on a mark, but a fitted one is wherever it was put. Should it take any millimeter?
- **Place the clamps can give up when moving one clamp would do,** as README.md warns. Take the desk
  "Long arms" in placer.tests, and move its first clamp to 100. The page says "No positions were found
  that keep the arms apart. Try moving the screens apart.", while that clamp's band offers "Back edge
  1320–1500 mm", and 1410 leaves no problems. Its links are 500 to 800 mm. I saw no such failure with
  links of up to 500 mm.
- **One fitted clamp that doesn't serve every arrangement stops all the others from being placed.** On
  the example, tick Pen display at 1500, and put Color monitor's clamp at 100. Place the clamps names Pen
  display and moves nothing. README.md says so, but the ticket says that it "places the others round it".

### What I tried, and found right

- **The proved rules, on the built page.** I read the drawing of 372 random desks, with and without
  ticks, before and after Place the clamps, and checked it with geometry of my own. No link stretched,
  no joint passed its limit, no clash was missed or made up, and no ticked clamp moved. The orders that
  it listed, followed in 600 steps a move, overlapped by 0.4 mm at most.
- **The search.** On 1,410 desks that were known to have an answer, with the clamps scrambled and one
  ticked on about half, it always found one with no problems. Its longest run on the page was 6 seconds,
  and the largest desk took under a second.
- **Entries and files.** Fractions, blanks, numbers out of range, long names, markup and mixed scripts.
  Files that were cut short, doubled, opened twice or edited to break a rule.
- **Saved work.** A damaged save, full storage, a tick from a second tab, Escape during a drag, shortcuts
  behind the sheet, and 600 random steps.

## 2027-01-08, a second look, at dcb6ba5

The code is the same as in the review above, so its bugs are still open. All of this was seen in the
built page, in Chromium.

### Bugs, worst first

**1. After a download that saved nothing, New replaces the only copy of a desk without asking.**

- **Input:** Rename the example "Ines". Press Download, and have no file saved. I had the browser refuse
  the download, and didn't try Cancel in a Save dialog. Choose New and Empty desk, and then reload.
- **Right answer:** The page asks "Replace Ines?". README.md says that New and Open "ask before they
  replace a desk that has no other copy".
- **What it did:** It replaced Ines at once, and said "Undo goes back to Ines." After the reload Undo was
  disabled, and Ines was neither in the browser nor in a file.

**2. On a phone that's held sideways, the drawing can fill the window, and then the page can't be
scrolled.**

- **Input:** Open the example in touch emulation at 844 × 390. Flick up gently from the row of
  arrangements, so that the page stops about 200 px down. Then swipe up or down on the empty floor.
- **Right answer:** The page scrolls, to the problems and the fields or back to the toolbar. README.md
  says that it's one scrolling column on a phone.
- **What it did:** Only the drawing was in sight, and no swipe moved the page either way, even at the
  window's edges. A slow swipe stops short of that, but then can't get past the drawing, as at 667 × 375.
  A harder flick gets past, and an upright phone is fine.

**3. A screen that's 2 or 3 mm out of reach can be reported as 50 mm out.** This one is minor.

- **Input:** On an empty desk, add a Pen display, whose clamp goes to 800. Enter swing limit 90, across
  1360, forward 291 and turn -10.
- **Right answer:** It's out of reach by 3 mm at most, since forward 294 gives "No problems". README.md
  says that the arm is drawn as close as it can get.
- **What it did:** It said "Pen display is out of its arm’s reach, by 52 mm.", which suggests another arm
  where a nudge would do. With the swing limit left at 180, across 920 and forward 191 gives 48 mm,
  though 193 is in reach. About 1 to 2% of the places that I tried just outside a ready-made arm's
  reach, at swing limits of 90 and 180, read over 12 mm.

### For the owner to decide

- **A recommended stretch can block a switch on a desk that had no problems,** as README.md warns. Take
  the desk of the ticket's case 4, and put Color monitor's clamp at 900, which gives "No problems". Press
  its one recommendation, "Back edge 400–930 mm". The clamp goes to 670, and the switch is blocked. The
  page does list that, but the band says "Works" for the whole stretch, and by the ticket only its two
  ends are free. Should the band show the difference?
- **Place the clamps can block a switch that was clear.** If it can't free them all, it takes its first
  choice even where the clamps were better as they stood. Open the desk below, which has 2 problems and
  reads "A to B: Q, then P." After the button it has 3, and "A to B: blocked." The warning says only
  that "a switch is still blocked". I saw this on 1 of 91 random two-screen desks that had a blocked switch.

  ```json
  {"title":"T","desk":{"width":2270,"depth":707,"wall_gap":60},"screens":[
  {"panel":{"name":"P","width":497,"height":433,"weight":5},"clamp":{"edge":"right","offset":510},
   "arm":{"upper":320,"forearm":287,"head":68,"swing_limit":90,"elbow_limit":180,"weight_limit":9}},
  {"panel":{"name":"Q","width":404,"height":397,"weight":5},"clamp":{"edge":"right","offset":650},
   "arm":{"upper":394,"forearm":352,"head":67,"elbow_limit":180,"swivel_limit":180,"weight_limit":9}}],
  "arrangements":[
  {"name":"A","places":[{"x":1875,"y":393,"turn":-22},
   {"x":1548,"y":681,"turn":-16,"bend":"counterclockwise"}]},
  {"name":"B","places":[{"x":1925,"y":359,"turn":13,"tilt":60},{"x":1687,"y":704,"turn":46,"tilt":10}]},
  {"name":"C","places":[{"x":1733,"y":523,"turn":-17,"tilt":60,"bend":"counterclockwise"},
   {"x":2236,"y":362,"turn":45}]}]}
  ```

- **Place the clamps froze the page for 8 to 11 seconds,** where README.md gives "a few". That was on a
  3000 × 1500 desk with four arms, links of 550 to 800 mm, six arrangements and a switch that stayed
  blocked. Nothing shows that it's working.
- **A name of 27 Japanese characters is refused with only "This isn't valid."** One of 26 is taken. The
  limit is 80 bytes, and neither the page nor README.md gives it.
- **Correcting a slip in the desk's width doesn't bring the clamps back.** On the example, enter 1000 and
  then 1800. Pen display's clamp has gone from 1330 to 950, with no message. Undo does bring it back.

### What I tried, and found right

- **The bands.** On 425 random desks, I checked all 391,406 marks with geometry of my own. Each of the
  32,451 that were recommended reached and was clear in every arrangement, and none that plainly worked
  was left out.
- **The switches.** On the 389 of those desks where no graze or half turn left the answer in doubt, all
  2,707 lines on the sheets matched my own search: the order, the stops of 140 detours, and 506 that
  were blocked.
- **Misses.** None of 3,603 places that were called out of reach could be reached.
- **Input.** Typing and then dragging with a mouse, or tapping with a pen. A dashed outline dragged into
  reach and let go outside the drawing. A decimal comma and a third decimal, which are refused with a
  notice. The wheel over a field, and Ctrl+Z after removing the last screen.
- **Files and paper.** Desk names with slashes and quotes, a file with a byte order mark, blocked storage,
  and a three-page sheet with twelve problems, printed in dark mode.
