// The fitting sheet, which the technician prints and takes to the desk.
import fields
import icons { Icon }
import extra/data_table
import widgets/dialog
import ./editor
import ./figures { Miniature }
import ./plan { Plan, Screen }
import ./switch_list { SwitchList }

pub data Fitting { id: Int, screen: Text, clamp: Text, links: Text, load: Text }
pub Fitting is fields.Fields

fn fitting(id: Size, screen: Screen) -> Fitting {
  Screen { panel, arm, clamp, is_fitted } = screen
  position = "{clamp.edge.label}, {clamp.offset} mm from {clamp.edge.measured_from}"
  fitted_note = if is_fitted { ", already fitted" } else { "" }
  jaw_warning = if editor.found_problems.has(:no_room_for_jaw(id)) {
    ", no room for its jaw"
  } else {
    ""
  }

  load_warning = if editor.found_problems.has(:overloaded(id)) { ", overloaded" } else { "" }
  Fitting {
    id,
    screen: panel.name,
    clamp: "{position}{fitted_note}{jaw_warning}",
    links: "{arm.upper} + {arm.forearm} + {arm.head} mm",
    load: "{panel.weight} of {arm.weight_limit} kg{load_warning}",
  }
}

pub view FittingSheet(plan: Plan, on.close) {
  desk = plan.desk

  <dialog.Dialog class="fitting-sheet" aria-label="Fitting sheet" on.close={on.close()}>
    // With the focus on Close, a long sheet would open at its end.
    <h2 tabindex="-1" autofocus>{plan.title}</h2>
    <p class="muted">
      "The desk is {desk.width} × {desk.depth} mm, and {desk.wall_gap} mm from the wall. "
      "Measure to the middle of each clamp."
    </p>
    <Fittings screens={plan.screens}/>
    if plan.arrangements.size > 1 { <Switching/> }
    <Key plan={plan}/>
    <div class="drawings">
      for index, scene in editor.scenes key index {
        <figure>
          <div class="picture">
            <Miniature plan={plan} arrangement={index} scene={scene} shows_misses/>
          </div>
          <Caption plan={plan} arrangement={index}/>
        </figure>
      }
    </div>
    <footer>
      <button on.click={on.close()}>"Close"</button>
      <button class="primary" on.click={Window.print()}><Icon name={icons.printer}/>"Print"</button>
    </footer>
  </dialog.Dialog>
}

view Fittings(screens: List<Screen>) {
  live rows = List.filled_by(screens.size, index => fitting(index, screens[index]))
  live columns = [
    data_table.column("screen", "Screen", sortable: false, cell_class: "wrap"),
    data_table.column("clamp", "Clamp", sortable: false, cell_class: "wrap"),
    data_table.column("links", "Links", sortable: false),
    data_table.column("load", "Load", sortable: false),
  ]
  live table = data_table.table(@rows, row => "{row.id}", @columns)

  <data_table.Table table={@table} label="Mounts" empty="This desk has no screens."/>
}

view Switching() {
  <section class="switching">
    <h3>"Switches"</h3>
    <p class="muted">"Move one screen at a time, in this order. To go back, reverse the order."</p>
    <SwitchList switches={editor.switches?.all()}/>
  </section>
}

// The swatches are drawn, since a printer leaves backgrounds out.
view Key(plan: Plan) {
  <ul class="key" aria-label="Key to the pictures">
    for index, screen in plan.screens key index {
      <li class="tone-{index}">
        <svg viewBox="0 0 20 12" aria-hidden="true"><rect width="20" height="12" rx="3"/></svg>
        {screen.panel.name}
      </li>
    }
    if editor.found_problems.any(it => it is :out_of_reach(_, _)) {
      <li class="missed">
        <svg viewBox="0 0 20 12" aria-hidden="true"><rect width="20" height="12" rx="3"/></svg>
        "Out of reach"
      </li>
    }
  </ul>
}

view Caption(plan: Plan, arrangement: Size) {
  <figcaption>
    <strong>{plan.arrangements[arrangement].name}</strong>
    for index, problem in editor.found_problems key index {
      if problem.affects(arrangement) {
        <p class="danger">{problem.describe(plan, editor.scenes)}</p>
      }
    }
  </figcaption>
}
