# Reviews

## 2027-01-08, at a00cb2f

### Bugs, worst first

**1. On a touch screen, touching another screen throws away what was just typed, and can hide an overload.**

- **Input:** On the example desk, tap Pen display's Weight and type 11, without pressing Enter. Its
  arm's limit is 9.00 kg. Then tap Color monitor, or its clamp, in the drawing. In a page test, that's
  `add_touch_screen()`, `type("Weight kg", "11")`, `finger_down(css("#stage"), 450.0, 345.0)` and
  `finger_up()`.
- **Right answer:** The weight is kept, and the page says "Pen display weighs 11.00 kg, which overloads
  its 9.00 kg arm." SPEC.md says that an overload is always flagged. The same steps with a mouse give
  that answer, and so does a tap on Color monitor's tab.
- **What it did:** The weight went back to 7.20 with no notice, and the page said "No problems". The
  panel had moved on to Color monitor, so the loss was out of sight. Screen name, Forearm, From the left
  and Across were lost in the same way. The weight was lost in Chromium's touch emulation at widths of
  390, 1024 and 1366.

**2. Undo stops after 1,000 steps, which can lose a replaced desk.** This one is minor.

- **Input:** Rename the example "Ines". Choose New, Example desk and Replace, and the page says "Undo
  goes back to Ines." Nudge a screen 1,000 times with the arrow keys, and then Undo until it's disabled.
- **Right answer:** Ines comes back. README.md says that Undo goes back as far as the last reload, or the
  last change in another tab, and gives no other limit.
- **What it did:** Undo stopped at the example, and Ines was gone.

**3. The fitting sheet prints badly in two small ways.** Both were seen in Chromium's print to PDF.

- **Input:** Print the example's sheet on A4. Then name a screen
  "EIZO_ColorEdge_PROMINENCE_CG3146_grading_suite_2_left", overload it, and print again.
- **Right answer:** The first sheet is one page, since it fills three quarters of one. The second's
  warnings can be read.
- **What it did:** The first came with a blank second page. In the second, the name in each picture's
  warning was printed over that of the next picture.

### For the owner to decide

- **A fitted clamp is checked at the nearest 10 mm mark, and not where it really is.** On the example,
  enter 1444 for Pen display's clamp, tick it, and put the screen at across 994 in Drawing. The field
  changes to 1440 with no message, the sheet says "1440 mm from the left, already fitted", and there are
  "No problems". From 1444 the arm is 4 mm short, as 1440 with across 990 shows. A new clamp can be put
  on a mark, but a fitted one is wherever it was put. Should it take any millimeter?
- **Place the clamps can give up when moving one clamp would do,** as README.md warns. Take the desk
  "Long arms" in placer.tests, and move its first clamp to 100. The page says "No positions were found
  that keep the arms apart. Try moving the screens apart.", while that clamp's band offers "Back edge
  1320–1500 mm", and 1410 leaves no problems. Its links are 500 to 800 mm. I saw no such failure with
  links of up to 500 mm.
- **One fitted clamp that doesn't serve every arrangement stops all the others from being placed.** On
  the example, tick Pen display at 1500, and put Color monitor's clamp at 100. Place the clamps names Pen
  display and moves nothing. README.md says so, but the ticket says that it "places the others round it".

### What I tried, and found right

- **The proved rules, on the built page.** I read the drawing of 372 random desks, with and without
  ticks, before and after Place the clamps, and checked it with geometry of my own. No link stretched,
  no joint passed its limit, no clash was missed or made up, and no ticked clamp moved. The orders that
  it listed, followed in 600 steps a move, overlapped by 0.4 mm at most.
- **The search.** On 1,410 desks that were known to have an answer, with the clamps scrambled and one
  ticked on about half, it always found one with no problems. Its longest run on the page was 6 seconds,
  and the largest desk took under a second.
- **Entries and files.** Fractions, blanks, numbers out of range, long names, markup and mixed scripts.
  Files that were cut short, doubled, opened twice or edited to break a rule.
- **Saved work.** A damaged save, full storage, a tick from a second tab, Escape during a drag, shortcuts
  behind the sheet, and 600 random steps.
