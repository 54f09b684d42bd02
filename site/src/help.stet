// Explains the drawing, the measurements and the keys.
import widgets/dialog
import widgets/shortcuts
import ./commands
import ./desk { jaw_room }

pub view Help(on.close) {
  <dialog.Dialog aria-label="How it works" on.close={on.close()}>
    // With the focus on Close, a short window would open the help at its end.
    <h2 tabindex="-1" autofocus>"How it works"</h2>
    <ol>
      <li>"Enter the desk, its gap to the wall, and each screen with its arm."</li>
      <li>"In each arrangement, drag the screens to where the artist wants them."</li>
      <li>"Drag each clamp onto the solid band of its color, or press “Place the clamps”."</li>
    </ol>
    <h3>"Measuring an arm"</h3>
    <p>
      "The upper link swings on the clamp’s post, the forearm bends at the elbow, and the head "
      "swivels at the wrist. Measure from pivot to pivot, and the head to the back of the screen. "
      "A limit is how far a joint turns to either side of straight."
    </p>
    <h3>"An arm that’s already on the desk"</h3>
    <p>
      "Enter its clamp’s position, and tick “Already fitted”. The clamp gets a padlock, and nothing "
      "moves it until you untick it: “Place the clamps” places the others round it, and the desk "
      "can’t be made too small for it. You can still edit its screen and arm, and move the screen."
    </p>
    <h3>"What’s checked"</h3>
    <p>
      "Two things that overlap from above count as hitting, even if one could pass over the other. "
      "An arm may fold over itself, though, and a tilted screen may lean over its own arm."
    </p>
    <p>
      "Where a screen is out of reach, its arm is drawn as close as it can get, and its links hit "
      "nothing. The screen is checked at its dashed outline, and its clamp where it stands."
    </p>
    <p>
      "A clamp’s jaw needs {jaw_room} mm behind the desk. With a smaller gap to the wall, each clamp "
      "on the back edge is a problem, and the bands and “Place the clamps” use only the side edges."
    </p>
    <h3>"Switching between arrangements"</h3>
    <p>
      "One screen moves at a time, once, with its joints and its tilt changing steadily together. "
      "If every order hits something, the switch goes by way of other arrangements, or else it’s "
      "blocked. Choose that problem to see the first hit. An overlap of under 3 mm may be missed, "
      "and an arrangement with a miss or a clash at rest isn’t checked."
    </p>
    <p>
      "The bands go by the arrangements at rest, so a mark in a band can still block a switch. "
      "“Place the clamps” looks for positions that block none. No other paths are tried, so "
      "flipping an elbow or adding an arrangement may free one."
    </p>
    <h3>"When a band is empty"</h3>
    <p>
      "“Every position in reach causes a clash” means that the arm can reach every arrangement from "
      "somewhere, but something is in the way. “No position serves every arrangement” means that it can’t."
    </p>
    <h3>"Keys"</h3>
    <p>"The arrows move the screen or clamp that has the focus by 10 mm, or by 50 with Shift."</p>
    <shortcuts.Sheet commands={commands.all}/>
    <footer><button on.click={on.close()}>"Close"</button></footer>
  </dialog.Dialog>
}
