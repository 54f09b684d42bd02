# Elbow Room

A planner for monitor arms. It shows a desk from above, bends each arm to follow its screen, catches
arms that hit the wall or each other, and finds the clamp positions that serve every arrangement.

It's a web page with no server, written in Stet. Stet's pages are experimental, and this one has only
been tried in Chromium.

    stet run --watch    # serves the page, and needs Node 22.15 or later
    stet test           # runs the tests, some of them in Chromium
    stet prove          # proves the claims
    stet release        # writes the site to site/dist

## Using it

1. Enter the desk and its gap to the wall, and then each screen with its arm.
2. In each arrangement, drag the screens into place and turn them by the round handle. A screen that
   its arm can't bring there leaves a dashed outline.
3. Drag each clamp onto the solid band of its color, or press **Place the clamps** to move them all
   at once. The strips under the drawing show which arrangement cuts a band short.
4. Print the **Fitting sheet**.

Every change is saved in the browser and can be undone. The browser keeps one desk, so use
**Download** and **Open** for others. The ⓘ button explains the measurements and lists the keys.

## The rules, and what's proved

**Links never stretch, and no joint passes its limit** (arm.stet). It's proved that in every posed
arm, each link is its entered length to a thousandth of a millimeter, and each joint's angle is within
its limit. That covers arms that are out of reach or swinging between arrangements. The proof relies
on a sine and cosine lying on the unit circle, which is checked on every call. That the links really
meet at those angles is only tested.

**A recommended clamp position reaches that screen in every saved arrangement** (survey.stet). This is
proved for each 10 mm mark of each recommended stretch, and clamps only go on those marks. To reach
is to hold the screen within 1 mm of its place, turned just as asked, with the joints within their
limits. The solver's trigonometry isn't proved: each pose is checked on every call, and dropped if it
misses. That the stretches leave out no good position is only tested.

**Each screen has exactly one mount** (plan.stet, scene.stet). A screen's record holds its one arm and
clamp. It's proved that each clamp is on the desk, and that a solved arrangement has one arm for each
screen, which is that screen's arm on that screen's clamp.

**An overloaded mount is always flagged** (problems.stet). It's proved that the list of problems has
an overload for just those screens that weigh more than their arm's limit. It's also proved that the
list isn't empty while a screen is out of its place or a clash has been found.

**Finding the clashes is only tested,** on cases worked out by hand. So is choosing the side for each
elbow, and all that the page draws, saves and does with the pointer and keys. What **Place the clamps**
finds is checked on every call. That it finds positions when there are some is only tested, and it
gives up on a very crowded desk after 40,000 tries.

## What the brief left open

- The plan has no heights. Two things that overlap from above clash, even if one could pass over the
  other. The exception is that a tilted screen may lean over its own arm.
- Each arrangement is checked at rest. The moves between them are animated, but aren't checked.
- Links are taken to be 50 mm wide, screens 40 mm thick, and a clamp's foot 100 mm across. Its jaw is
  taken to fit any gap to the wall. Clamps go on the back or a side edge.
- An arm's joints are its swing, its elbow and its swivel. Every head is taken to tilt from upright
  to flat.
- A band is for one clamp, with the others where they are. It's about reach and clashes, so an
  overloaded arm still has one.
- An elbow keeps its side until the other side is the only one that reaches, or has fewer clashes.
- A desk has up to four screens and six arrangements. spans.stet has the range of each length and angle.
- The screens under **Add screen** are typical sizes, and not real products.

## The code

It's all in site/src. The rules have no vars or views, and build on each other in this order: spans,
geometry, shape, arm, reach, desk, plan, rig, clash, scene, and then survey, placer and problems. The
state is in editor, dragging and motion, and app.stet lays out the views.

The page uses Stet's look, tabs, menus, dialogs, toasts, tooltips, shortcuts, icons, uploads, undo and
data table. It leaves out these parts:

- extra/zoomable pans on a drag and on the arrow keys, which here move the screens. The whole desk is
  always in view.
- extra/panes keeps its panes in one direction and within the window, and here they become one
  scrolling column on a phone.
- extra/sortable would order the screens or the arrangements, and there are too few to need it.
