# Elbow Room

A planner for monitor arms. It shows a desk from above, bends each arm to follow its screen, catches
arms that hit the wall or each other, and finds the clamp positions that serve every arrangement.

It's a web page with no server, written in Stet. Stet's pages are experimental, and this one has only
been tried in Chromium.

    stet run --watch    # serves the page, and needs Node 22.15 or later
    stet test           # runs the tests, some of them in Chromium
    stet test --scripts # also prints the fitting sheet to PDF, and checks its pages
    stet prove          # proves the claims
    stet release        # writes the site to site/dist

## Using it

1. Enter the desk and its gap to the wall, and then each screen with its arm.
2. In each arrangement, drag the screens into place and turn them by the round handle. A screen that
   its arm can't bring there leaves a dashed outline.
3. Drag each clamp onto the solid band of its color, or press **Place the clamps** to move them all
   at once. The strips under the drawing begin with "All of them", and the rest show which
   arrangement cuts a band short. An empty band says "Every position in reach causes a clash" if some
   mark reaches in every arrangement, and "No position serves every arrangement" if none does.
4. Check the **Switches**, which say in what order to move the screens.
5. Print the **Fitting sheet**. Long names wrap, on paper and on the screen, and no page is blank.

A finger that starts on a screen, a clamp or the turn handle drags it, and one that starts anywhere else
scrolls the page. The drawing never fills the window, so there's always at least 40 px to swipe on.

What you type in a field is kept, or refused with a notice, whatever you tap or click next. A field
that's left blank goes back to its value. Once a new name is typed in **Rename…**, a press outside the
dialog doesn't close it.

Every change is saved in the browser, though one that crashes can lose its last minute. The browser
keeps one desk, so use
**Download** and **Open** for others. The ⓘ button explains the measurements and lists the keys.

**New** and **Open** ask before they replace a desk, unless it's the unchanged example, the unchanged
empty desk, or just as it was last opened from a file since the page was loaded. A download doesn't
count as another copy, since the page can't know whether the file was saved. Opening a file that holds
the desk that's already open does count. If another tab changes the desk while the question is up, the
page asks again.

## A clamp that's already fitted

Tick **Already fitted**, beside a clamp's position, to leave an arm that's on the desk where it is.
While it's ticked:

- The clamp has a padlock in the drawing. A drag and the arrow keys don't move it, and its two fields
  and the buttons for its stretches are disabled.
- **Place the clamps** places the others round it, and is disabled if every clamp is ticked. If a fitted
  clamp doesn't serve every arrangement from where it is, the page says so and nothing moves.
- The desk can't be made so small that the clamp would have to slide along its edge. The page says
  which clamp to untick. One on the right edge keeps its place on that edge as the width changes.
- The fitting sheet adds ", already fitted" after its position.

Its screen and arm can still be edited, the screen can be moved or removed, and its band and strips
still show where the clamp would work. The tick is saved and downloaded with the desk, and Undo takes
it back. It starts unticked, also in a desk that was saved before there was such a box.

## Switching between arrangements

**A move.** One screen moves at a time, once. Its three joints and its tilt change steadily together,
from the pose that's drawn in one arrangement to that in the other, and never through a joint's stop.
The other screens stand in their old or new poses. A screen with the same pose and tilt in both doesn't
move. A move is blocked if anything clashes at any moment, by the rules used at rest. An overlap of
under 3 mm may be missed.

**A switch** goes from the earlier arrangement to the later, and the way back is its reverse. It takes
the order with the fewest blocked moves, and a tie goes to the screens that are earliest in the list.
The page lists the switches from the chosen arrangement, and the sheet lists each pair once.

| It reads | When | Choosing the arrangement |
|-|-|-|
| "Pen display, then Color monitor." or "nothing moves." | No move is blocked. | plays one screen at a time |
| "by way of Side by side." | Clear switches through other arrangements join the two. It takes the fewest stops, and then the earliest. | plays each of those switches |
| "blocked." | Nothing joins them. That's one problem, which counts in both and names the first hit. Choosing the problem shows that moment. | swings all the arms at once |
| "not checked." | Either has a miss or a clash at rest. That adds no problem, and such an arrangement is never a stop. | swings all the arms at once |

An overload or a jaw doesn't prevent the check. The switches wait for a drag to end, and until then the
page doesn't say "No problems".

**Place the clamps** keeps the positions that are best at rest, if they leave no switch blocked.
Otherwise it looks for others that serve every arrangement and leave none blocked, and may give up
after a few seconds. Only then does it go back to its first choice, with a warning. It never gives a
problem to a desk that had none. The first other positions that it tries are those that the clamps have.

**The limits.** The bands and the elbows' sides go by the arrangements at rest, so a mark in a band can
still block a switch. No other paths are tried, so flipping an elbow or adding an arrangement may free
a switch that's blocked.

## Limits

- A desk has up to four screens and six arrangements. spans.stet has the range of each length and angle.
- A name has at most 80 bytes, which is 26 Japanese characters.
- Undo keeps 1,000 steps, and none from before the last reload or the last change in another tab.
- A smaller desk slides the unticked clamps, and they don't slide back when it grows again. Undo brings
  them back.
- When Place the clamps can't free every switch, its first choice may block one that was clear.
- With four very long arms, Place the clamps can freeze the page for 8 to 11 seconds.

## The rules, and what's proved

The proofs are about the desk as the page holds it. That what you type or drag gets into it, and that
the page then shows, prints and saves the right thing, is only tested.

**Links never stretch, and no joint passes its limit** (arm.stet). It's proved that in every posed
arm, each link is its entered length to a thousandth of a millimeter, and each joint's angle is within
its limit. That covers arms that are out of reach or partway through a switch. The proof relies
on a sine and cosine lying on the unit circle, which is checked on every call. That the links really
meet at those angles is only tested.

**A recommended clamp position reaches that screen in every saved arrangement** (survey.stet). To
reach is to hold the screen within 1 mm of its place, turned just as asked, with the joints within
their limits. Clamps only go on 10 mm marks, and these are proved:

- Each recommended mark is on the desk, with room for the clamp's whole foot and for its jaw.
- With the clamp moved there and the others left where they are, the solved arm reaches its screen
  in every arrangement. The arm and its clamp are clear of the wall and their neighbors, by the
  distances below. The screen itself may still hit something, since it takes up the same room
  from every mark.
- A mark is only left out if, with the clamp there, the page would report a fault of this arm or clamp:
  a miss, no room for the jaw, or a clash that it's part of or causes. It causes a clash if the desk
  would have fewer without it, once the other elbows had taken their best sides.

A mark that causes another arm's clash is always left out, so a desk with no problems at rest still
has none at rest once a clamp moves to a recommended mark. That's only tested, as are the strips for
single arrangements, and telling a blocked mark from one that's out of reach, which decides what an
empty band says.

**Each screen has exactly one mount** (plan.stet, scene.stet). A screen's record holds its one arm and
clamp. It's proved that each clamp is on the desk, and that every arrangement is solved with one arm
for each screen, which is that screen's arm on that screen's clamp.

**A clamp doesn't move while it's ticked as already fitted** (plan.stet, placer.stet). It's proved that
neither an edit nor Place the clamps changes such a clamp's edge or its distance along it, and that
only its box unticks it. **Open**, **New** and Undo bring in a whole desk, with its own clamps and ticks.
A fitted clamp's position is rounded to a 10 mm mark like any other, so every check is for that mark,
which may be 5 mm from the real clamp.

**An overloaded mount is always flagged** (problems.stet). It's proved that the list of problems has
an overload for just those screens that weigh more than their arm's limit.

**A clamp's jaw needs 20 mm behind the desk** (desk.stet, problems.stet). With a smaller gap to the wall,
each clamp on the back edge is a problem, and stays where it is. Like an overload, it's listed once,
counts in every arrangement and shows on the sheet. No back mark works then, and one that reaches
shows as "Reaches, but causes a clash". A jaw doesn't change another screen's band. It's proved that
the list has this problem for just those clamps. Listing it once, and where it shows, are only tested.

**An arm that's in reach is always flagged if it hits something** (clearance.stet, scene.stet). It's
proved that in every arrangement, each of these either holds or is listed as a clash. An "arm" here
is one that's in reach in that arrangement, but every clamp and every screen counts:

- Each arm's joints and its plate are at least 25 mm in front of the wall.
- Every point along the middle of an arm is more than 50 mm from every such point of another arm, and
  more than 25 mm from the outline of another's screen.
- The middle of a clamp is at least 100 mm from that of another, more than 75 mm from every point
  along the middle of another arm, and more than 50 mm from the outline of another's screen.
- No screen's outline passes the wall or meets another's.

Two kinds of clash are flagged too, but that's only tested: an arm or clamp that hits its own screen,
and anything that lies wholly under a neighbor's screen.

**A screen that's out of reach is always listed, and its arm's links clash with nothing** (problems.stet,
rig.stet, clash.stet). The arm is drawn as close as it can get, but nobody would fit it that way. So
in that arrangement the screen is checked at its own place, the dashed outline, against the wall and
the other screens, arms and clamps. Its clamp's foot counts where it stands. The problems, the
markers, the elbows' sides, the bands and the sheet all go by this rule. It's proved that the miss is
listed, that the screen is checked at its own place, that the arm is never said to hit the wall or its
own screen, and that the pose that's drawn changes no clash with a neighbor.

The miss is the distance from the arm as it's drawn, with any degrees that it's out. It's at most 2 mm
more than the distance to the nearest place where that arm, from that clamp, holds the screen at the same
turn, if there is one. That's only tested, on odd arms and against every pose of whole degrees.

**"No problems" covers every saved arrangement** (problems.stet). It's proved that the list is only
empty if, in each of the plan's arrangements, every arm reaches its screen and all of the above hold.

**"No problems" means that the artist can get from every arrangement to every other** (problems.stet,
switches.stet, order.stet, move.stet). It's proved that each move that's given passed a check for hits.
**That this check catches every overlap of 3 mm or more is only tested,** since the prover can't see how
far a sine and a cosine move. The check looks at one moment, measures the room that's left, and skips
ahead until some part could have used up that room and 1 mm more.

A switch is "clear" if all its moves pass that check. These are proved, for each pair of arrangements
from the earlier to the later:

- The list of problems is only empty if clear switches join the two, and every blocked switch is listed.
- An order that's given moves each screen that has to move, once. Each move passed the check against
  the wall, its own arm, and every other screen in the pose that it has at that turn. Each leg of a
  switch by way of other arrangements has such an order, and its stops are clear at rest.
- A hit that's reported is a clash that the rules used at rest find at that moment of that move.
- A switch is only "not checked" if one of its arrangements has a miss or a clash at rest.

**Place the clamps moves only the clamps** (placer.stet). It's proved that the plan comes back with the
same title, desk, screens, arms and arrangements, and that it never gives up on a desk whose clamps
already work. These are checked on every call, and it's proved that no answer skips the checks:

- Each arm reaches its screen and is clear at rest, in every arrangement. A screen may still hit the
  wall or another screen, and a switch may still be blocked.
- Each jaw has room. So with a gap of under 20 mm it uses only the side edges.
- Its first choice of positions only gives way to one that blocks no switch.
- A desk with no problems still has none.

If it fails on a desk with a gap of under 20 mm, its message says that back clamps need that gap.

### Where the proofs stop

They cover the calls that return, and say nothing of a panic. These are only tested:

- **That a place which is in reach gets solved.** The solver's trigonometry isn't proved: each pose is
  checked on every call, and dropped if it misses. A test poses odd arms, often at their stops, and
  expects every place within 0.99 mm to be solved. Angles are whole hundredths of a degree, so the
  last hundredth of a millimeter can go either way.
- **Where a screen's outline lies,** once it's turned and tilted.
- **That a reported clash is real,** and that each elbow takes the side with the fewest.
- **That Place the clamps finds positions when there are some.** It gives up after 40,000 tries, which
  four very long arms can use up. Its search for positions that block no switch has a budget of its
  own, which is a count of work and takes about three seconds. That it keeps its first choice when that
  blocks no switch is only tested too, as is its choice of positions round a fitted clamp.
- **The path of a move,** and which screens have to move. So are the choice among orders and among
  stops, that the hit which is named is the first, that a switch is only blocked if nothing joins the
  two, and that the way back is the reverse.
- **That a desk which was saved before the ticks still opens,** with the same answers.

The clashes, the elbows, the survey, the search, the moves and their order are tested on cases worked
out by hand, and against a plain model (model.tests) that shares none of the page's geometry. The model
gives no answer within 2 mm of a limit at rest, or for an order with a graze or a near miss.

## What the brief left open

- The plan has no heights. Two things that overlap from above clash, even if one could pass over the
  other. The exceptions are that an arm may fold over itself and its own clamp, and that a tilted
  screen may lean over both.
- Links are taken to be 50 mm wide, screens 40 mm thick, and a clamp's foot 100 mm across. Clamps go on
  the back or a side edge, and a side edge always has room for the jaw.
- A screen that's in reach is checked at its own place, which may be 1 mm from where it's drawn. One
  that's moving takes that difference with it, from its old place to its new one.
- A move also counts as blocked while two other screens stand in a clash that an earlier move left.
- Several stops read "by way of B, then C."
- A switch that's interrupted by another that's clear is finished quickly first. A drag or a change
  ends one at once. During a drag, a desk with no problems at rest reads "Clear at rest".
- An arm's joints are its swing, its elbow and its swivel. Every head is taken to tilt from upright
  to flat.
- A band is for one clamp, with the others where they are. It's about reach and clashes, so an
  overloaded arm still has one.
- An elbow takes the side that it had when its own screen was last moved, unless the other side is the
  only one that reaches, or has fewer clashes. So one that makes way for a neighbor swings back.
- One pose is tried for each side of an elbow. The page doesn't use the spare millimeter to dodge a
  clash, or the free swing of an arm that's folded right back onto its post.
- The other bands make no allowance for links that are out of reach, so they can shrink once those
  are in reach. A screen that's out of reach isn't checked against its own clamp.
- In the list of problems, a clamp's foot is called part of its arm, even one that's out of reach.
- The screens under **Add screen** are typical sizes, and not real products.
- In the drawing, a long name is cut short with "…" to about its screen's width, by an estimate of its
  letters' widths. Its first few letters and ": too heavy" always show. The names that **Add screen**
  gives, such as "Portrait monitor 2", are always whole.

## The code

It's all in site/src. The rules have no vars or views, and build on each other in this order: spans,
geometry, shape, arm, reach, desk, plan, rig, clash, scene, survey, move, order, switches, problems, and
placer with its part freeing. The claims' word "clear" is defined in clearance, and their lemmas are
in site/src/proofs. The state is in editor, dragging and motion, entries ends the typing when a
finger picks something up, and app.stet lays out the views.

The page uses Stet's look, tabs, menus, dialogs, toasts, tooltips, shortcuts, icons, uploads, undo and
data table. It leaves out these parts:

- extra/zoomable pans on a drag and on the arrow keys, which here move the screens. The whole desk is
  always in view.
- extra/panes keeps its panes in one direction and within the window, and here they become one
  scrolling column on a phone.
- extra/sortable would order the screens or the arrangements, and there are too few to need it.
