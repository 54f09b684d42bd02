// The list of switches, each with the way to make it.
import ./editor
import ./switches { Switch }

pub view SwitchesFromHere() {
  <section class="switches" aria-label="Switches">
    <h2>"Switches"</h2>
    <SwitchList switches={editor.switches?.leaving(editor.arrangement)}/>
  </section>
}

pub view SwitchList(switches: List<Switch>?) {
  if switches is some(known) {
    <ul>
      for index, switch in known key index {
        <li class.danger={switch.way is :blocked(_)} class.muted={switch.way is :not_checked}>
          {switch.describe(editor.plan)}
        </li>
      }
    </ul>
  } else {
    <p class="muted">"They’ll be checked when the drag ends."</p>
  }
}
