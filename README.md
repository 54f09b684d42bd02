# Elbow Room

Elbow Room tells you where to clamp the monitor arms on a desk whose screens get moved about. You
enter the desk and its arms, and drag the screens to where the artist wants them. The page bends
each arm to follow, catches anything that hits the wall or a neighbor, and prints a sheet to take to
the desk.

It's a web page with no server, written in Stet. Stet's pages are experimental, and this one has
only been tried in Chromium.

## The words it uses

- An **arrangement** is one way of working, with a place for each screen.
- An **arm** has three links, and three joints: the swing, the elbow and the swivel. It **reaches**
  if it can hold its screen within 1 mm of its place, turned just as asked, with no joint past its
  limit. Otherwise it has a **miss**.
- A **clash** is two things that overlap, seen from above.
- A **mark** is a position for a clamp. There's one every 10 mm along the desk's back and side
  edges.
- **At rest** means with the screens standing in an arrangement, and not on their way to another. An
  arrangement is clear at rest if it has no miss and no clash.
- A clamp's **band** is the marks where it works at rest in every arrangement. It's drawn as a solid
  line of the screen's color, beside the desk's edge.
- A **switch** takes the screens from one arrangement to another, one at a time.

## An example

This fits out a desk for an artist who both draws and judges color. It needs Node 22.15 or later.

1. Run `stet run --watch`, and open http://127.0.0.1:8080. A first visit shows a finished desk.
2. Choose **New** and **Empty desk**. Enter 1800 for **Desk width**, and 120 for **Gap to wall**.
3. Choose **Add screen** and **Pen display**. Enter 1000 for **Across**, 600 for **Forward** and 0
   for **Turn**. You could also drag the screen there, and turn it by its round handle.
4. Add a **Color monitor**, and enter 450, 330 and -25. That completes the first arrangement,
   Drawing.
5. Press **+** to add an arrangement. Choose **Rename…** from the menu beside it, and enter "Judging
   color".
6. Put Color monitor at 900, 380 and 0. Then select Pen display, and put it at 1560, 520 and 55. The
   page says "Pen display is out of its arm’s reach, by 257 mm.", and gives its band as "Back edge
   1180–1440 mm".
7. Press **Place the clamps**, and the page says "No problems". You could instead drag each clamp
   onto its band.
8. Press **Fitting sheet**, and then **Print**.

| Screen | Clamp | Links | Load |
|-|-|-|-|
| Pen display | Back edge, 1310 mm from the left | 300 + 340 + 90 mm | 7.20 of 9.00 kg |
| Color monitor | Back edge, 660 mm from the left | 260 + 300 + 90 mm | 9.80 of 12.00 kg |

Under that table, the sheet says how to switch: "Drawing to Judging color: Pen display, then Color
monitor."

The screens under **Add screen** are typical sizes and not real products, so for a real desk, enter
your own measurements. The ⓘ button explains them, and lists the keys.

## The rules

### Clashes

Links are taken to be 50 mm wide, screens 40 mm thick, and a clamp's foot 100 mm across. Every
screen can tilt from upright to flat. Any overlap is a clash, except that an arm may fold over
itself and its own clamp, and a tilted screen may lean over both. The list of problems calls a
clamp's foot part of its arm.

A screen is always checked at its own place. If its arm can't reach that, the place gets a dashed
outline, and the arm is drawn as close as it can get. The miss is the distance between them, with
any degrees that the screen is out. Nobody would fit an arm that way, so in that arrangement its
links clash with nothing, and its screen isn't checked against its own clamp. The clamp's foot still
counts where it stands. The problems, the markers, the elbows, the bands and the sheet all go by
this rule.

An elbow takes the side that it had when its own screen was last moved, unless the other side is the
only one that reaches, or has fewer clashes at rest. So one that makes way for a neighbor swings
back.

### Overloads and jaws

An arm is overloaded if its screen weighs more than its limit. A clamp's jaw needs 20 mm behind the
desk, and always has room on a side edge. With a smaller gap to the wall, each clamp on the back
edge is a problem, and stays where it is. Either problem is listed once, counts in every
arrangement, and shows on the sheet.

### Bands

A band is for one clamp, with the others where they are. It leaves out a mark where the arm has a
miss, the jaw has no room, or the arm or clamp is part of a clash or causes one. It causes a clash
if the desk would have fewer without it, once the other elbows had taken their best sides. A band
takes no account of an overload, of another clamp's jaw, or of links that are out of reach, so it
can shrink once those reach.

The strips under the drawing begin with "All of them", and the rest show which arrangement cuts a
band short. A mark that reaches but doesn't work, even if only for its jaw, shows as "Reaches, but
causes a clash". An empty band says "Every position in reach causes a clash" if some mark reaches in
every arrangement, and "No position serves every arrangement" if none does.

### Switches

In a switch, each screen moves once, unless its pose and tilt are the same in both arrangements. Its
joints and its tilt change steadily together, and never through a joint's stop, while the other
screens stand in their old or new poses. It takes with it the difference, of up to 1 mm, between its
place and where it's drawn. A move is blocked if anything clashes at any moment, even two other
screens that an earlier move left in a clash.

A switch goes from the earlier arrangement to the later, and the way back is its reverse. It takes
the order with the fewest blocked moves, and a tie goes to the screens that are earliest in the
list. The page lists the switches from the chosen arrangement, and the sheet lists each pair once.

| It reads | When | Choosing the arrangement |
|-|-|-|
| "Pen display, then Color monitor." or "nothing moves." | No move is blocked, so the switch is clear. | It plays one screen at a time. |
| "by way of B." or "by way of B, then C." | Clear switches through other arrangements join the two. It takes the fewest stops, and then the earliest. | It plays each of those switches. |
| "blocked." | Nothing joins them. That's one problem, which counts in both and names the first hit. Choosing the problem shows that moment. | It swings all the arms at once. |
| "not checked." | One of them isn't clear at rest, though an overload or a jaw doesn't count. That adds no problem, and such an arrangement is never a stop. | It swings all the arms at once. |

If a clear switch interrupts one that's playing, that one is finished quickly first. A drag or a
change ends it at once. The switches aren't checked until a drag ends, and meanwhile a desk with no
problems at rest reads "Clear at rest" in place of "No problems".

### Place the clamps

The button moves all the unticked clamps at once. Its first choice is the positions that are best at
rest, and it keeps those if they leave no switch blocked. Otherwise it looks for others that serve
every arrangement and leave none blocked, starting with those that the clamps have. If it finds
none, it goes back to its first choice, with a warning. It never gives a problem to a desk that had
none.

With a gap of under 20 mm it uses only the side edges, and if it fails, it says that back clamps
need that gap.

### A clamp that's already fitted

Tick **Already fitted**, beside a clamp's position, to leave an arm that's on the desk where it is.

- The clamp gets a padlock. A drag and the arrow keys don't move it, and its two fields and the
  buttons for its band are disabled. The sheet adds ", already fitted" after its position.
- **Place the clamps** places the others round it, and is disabled if every clamp is ticked. If a
  fitted clamp doesn't serve every arrangement from where it is, the page says so and nothing moves.
- The desk can't be made so small that the clamp would have to slide, and the page says which one to
  untick. A clamp on the right edge keeps its place on that edge as the width changes.
- Its screen and arm can still be edited, the screen can be moved or removed, and its band and
  strips still show where the clamp would work.

The box starts unticked, even in a desk that was saved before there was one. The tick is saved and
downloaded with the desk. **Open**, **New** and Undo bring in a whole desk, with its own clamps and
ticks.

### Saving

Every change is saved in the browser, which keeps one desk, so use **Download** and **Open** for
others.

**New** and **Open** ask before they replace a desk, unless it's the unchanged example, the
unchanged empty desk, or just as it was last opened from a file since the page was loaded. Opening a
file that holds the desk that's already open counts. A download doesn't, since the page can't know
whether the file was saved. If another tab changes the desk while the question is up, the page asks
again.

### Typing, touch and names

What you type in a field is kept, or refused with a notice, whatever you tap or click next. A field
that's left blank goes back to its value. Once a new name is typed in **Rename…**, a press outside
the dialog doesn't close it.

A finger that starts on a screen, a clamp or the turn handle drags it, and one that starts anywhere
else scrolls the page. The drawing never fills the window, so there's always at least 40 px to swipe
on.

In the drawing, a long name is cut short with "…" to about its screen's width, by an estimate of its
letters' widths. Its first few letters and ": too heavy" always show, and the names that **Add
screen** gives are always whole. On the sheet, long names wrap, and no printed page is blank.

## Limits

- A desk has up to four screens and six arrangements. spans.stet has the range of each length and
  angle.
- A name has at most 80 bytes, which is 26 Japanese characters.
- Undo keeps 1,000 steps, and none from before the last reload or the last change in another tab.
- A browser that crashes can lose its last minute of changes.
- A smaller desk slides the unticked clamps, and they don't slide back when it grows again. Undo
  brings them back.
- A fitted clamp is rounded to a mark like any other, so it may be checked 5 mm from where it really
  is.
- The plan has no heights, so two things clash even if one could pass over the other.
- One pose is tried for each side of an elbow. The page doesn't use the spare millimeter to dodge a
  clash, or the free swing of an arm that's folded right back onto its post.
- A switch may miss an overlap of under 3 mm. Only one path is tried for each move, so flipping an
  elbow or adding an arrangement may free a switch that's blocked.
- The bands go by the arrangements at rest, so a mark in a band can still block a switch.
- Place the clamps can give up on a desk that has an answer. Its first search stops after 40,000
  tries, which four very long arms can use up. Its search for positions that block no switch stops
  after a fixed amount of work, which usually takes about three seconds.
- When Place the clamps can't free every switch, its first choice may block one that was clear.
- With four very long arms, Place the clamps can freeze the page for 8 to 11 seconds.

## What's proved

The proofs are about the desk as the page holds it. They cover the calls that return, and say
nothing of a panic.

**Links never stretch, and no joint passes its limit** (arm.stet). Each link is its entered length
to a thousandth of a millimeter, even out of reach or partway through a switch. This relies on a
sine and a cosine lying on the unit circle, which is checked on every call.

**Each screen has exactly one mount** (plan.stet, scene.stet). Each clamp is on the desk, and every
arrangement is solved with each screen on its own arm and clamp.

**A mark in a band reaches that screen in every arrangement** (survey.stet). It has room for the
clamp's whole foot and its jaw, and from there the arm and the clamp are clear by the distances
below. The screen itself may still hit something, since it takes up the same room from every mark. A
mark is only left out for one of the faults under Bands.

**Every overload, and every jaw that has no room, is listed,** and no others are (problems.stet).

**Every miss is listed** (problems.stet, rig.stet, clash.stet). That screen is checked at its own
place, its arm is never said to hit the wall or its own screen, and the pose that's drawn changes no
clash with a neighbor.

**In every arrangement, each of these either holds or is listed as a clash** (clearance.stet,
scene.stet). An arm only counts where it reaches, but every clamp and every screen does.

- Each arm's joints and its plate are at least 25 mm in front of the wall.
- Every point along the middle of an arm is more than 50 mm from every such point of another arm,
  and more than 25 mm from the outline of another's screen.
- The middle of a clamp is at least 100 mm from that of another, more than 75 mm from every point
  along the middle of another arm, and more than 50 mm from the outline of another's screen.
- No screen's outline passes the wall or meets another's.

**"No problems" covers every arrangement and every switch** (problems.stet). Every arm then reaches,
all of those distances hold, and clear switches join each arrangement to each later one. Every
blocked switch is listed.

**An order that's given moves each screen that has to move, once** (switches.stet, order.stet,
move.stet). Each move passed a check for hits against the wall, its own arm, and every other screen
as it stands at that turn. Each leg of a switch by way of others has such an order, and its stops
are clear at rest. A hit that's reported is a clash at that moment of that move, and a switch is
only "not checked" if one of its arrangements isn't clear at rest. This is proved from the earlier
arrangement to the later.

**A ticked clamp doesn't move** (plan.stet, placer.stet). Neither an edit nor Place the clamps
changes its edge or its distance along it, and only its box unticks it.

**Place the clamps moves only the clamps,** and never gives up on a desk whose clamps already work
(placer.stet, grades.stet). These are checked on every call, and it's proved that no answer skips
the checks:

- Each jaw has room, and in every arrangement each arm reaches and hits nothing. A screen may still
  hit the wall or another screen, and a switch may still be blocked.
- Its first choice only gives way to positions that block no switch.
- A desk with no problems still has none.

## What's only tested

Everything else is only tested. That includes all that the page takes in, shows, prints and saves,
and that older saved desks still open with the same answers. These matter most:

- **A place that's in reach gets solved.** Each pose is checked on every call, and dropped if it
  misses. A test poses odd arms, often at their stops, and expects every place within 0.99 mm to be
  solved. Angles are whole hundredths of a degree, so the last hundredth of a millimeter can go
  either way.
- **The links meet at the pose's angles,** and a turned or tilted screen's outline lies where it
  should.
- **A miss is overstated by at most 2 mm,** compared with the nearest place where that arm, from
  that clamp, holds the screen at the same turn, if there is one.
- **A reported clash is real,** and each elbow takes the side with the fewest. An arm or clamp that
  hits its own screen is flagged, and so is anything that lies wholly under a neighbor's screen.
- **A band leaves out every mark that causes another arm's clash,** so a desk with no problems at
  rest has none after a clamp moves within its band. The strips, and the words for an empty band,
  are only tested too.
- **The check of a move catches every overlap of 3 mm or more.** The prover can't see how far a sine
  and a cosine move. The check measures the room that's left, and skips ahead until some part could
  have used up that room and 1 mm more.
- **A switch takes the right path, screens, order and stops.** The hit that it names is the first,
  it's only blocked if nothing joins the two, and the way back is the reverse.
- **Place the clamps finds positions when there are some,** within the limits above, and round
  fitted clamps too. It keeps its first choice when that blocks no switch.

The clashes, the elbows, the bands, the placing and the switches are tested on cases worked out by
hand, and against a plain model (model.tests) that shares none of the page's geometry. The model
gives no answer within 2 mm of a limit at rest, or for an order with a graze or a near miss.

## Working on it

    stet test           # runs the tests, some of them in Chromium
    stet test --scripts # also prints the fitting sheet to PDF, and checks its pages
    stet prove          # proves the claims
    stet release        # writes the site to site/dist

The code is in site/src. The rules have no vars or views, and each row here builds on those above
it.

| Job | Files |
|-|-|
| Posing one arm | spans, geometry, shape, arm, reach with its part goal, misses |
| Solving an arrangement | desk, plan, rig, clash, scene |
| Bands, switches and problems | survey, move, order, switches, problems |
| Placing the clamps | grades, candidates, placer with its part freeing |

The claims' word "clear" is defined in clearance, and the longer proofs are in site/src/proofs. The
state is in editor, dragging and motion, and app.stet lays out the views.

A file's tests are beside it. The page tests of a rule that spans several files are named for that
rule: fitted, jaws, out_of_reach and swiping. Tests share the steps in driver, the desks in
fixtures, and the random inputs from random_desks and odd_arms. app.tests follows the example above.

The page uses Stet's look, tabs, menus, dialogs, toasts, tooltips, shortcuts, icons, uploads, undo
and data table. It leaves out these parts:

- extra/zoomable pans on a drag and on the arrow keys, which here move the screens. The whole desk
  is always in view.
- extra/panes keeps its panes in one direction and within the window, and here they become one
  scrolling column on a phone.
- extra/sortable would order the screens or the arrangements, and there are too few to need it.
