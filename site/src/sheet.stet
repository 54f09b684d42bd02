// The fitting sheet, which the technician prints and takes to the desk.
import fields
import icons { Icon }
import extra/data_table
import widgets/dialog
import ./editor
import ./figures { Miniature }
import ./plan { Plan, Screen }

pub data Fitting { id: Int, screen: Text, clamp: Text, links: Text, load: Text }
pub Fitting is fields.Fields

fn fitting(id: Size, screen: Screen) -> Fitting {
  Screen { panel, arm, clamp } = screen
  jaw_warning = if editor.found_problems.has(:no_room_for_jaw(id)) {
    ", no room for its jaw"
  } else {
    ""
  }

  load_warning = if editor.found_problems.has(:overloaded(id)) { ", overloaded" } else { "" }
  Fitting {
    id,
    screen: panel.name,
    clamp: "{clamp.edge.label}, {clamp.offset} mm from {clamp.edge.measured_from}{jaw_warning}",
    links: "{arm.upper} + {arm.forearm} + {arm.head} mm",
    load: "{panel.weight} of {arm.weight_limit} kg{load_warning}",
  }
}

pub view FittingSheet(plan: Plan, on.close) {
  desk = plan.desk

  <dialog.Dialog class="fitting-sheet" aria-label="Fitting sheet" on.close={on.close()}>
    <h2>{plan.title}</h2>
    <p class="muted">
      "The desk is {desk.width} × {desk.depth} mm, and {desk.wall_gap} mm from the wall. "
      "Measure to the middle of each clamp."
    </p>
    <Fittings screens={plan.screens}/>
    <div class="drawings">
      for index, scene in editor.scenes key index {
        <figure>
          <div class="picture"><Miniature plan={plan} arrangement={index} scene={scene}/></div>
          <Caption plan={plan} arrangement={index}/>
        </figure>
      }
    </div>
    <footer>
      <button on.click={on.close()}>"Close"</button>
      <button class="primary" on.click={Window.print()}><Icon name={icons.printer}/>"Print"</button>
    </footer>
  </dialog.Dialog>
}

view Fittings(screens: List<Screen>) {
  live rows = List.filled_by(screens.size, index => fitting(index, screens[index]))
  live columns = [
    data_table.column("screen", "Screen", sortable: false),
    data_table.column("clamp", "Clamp", sortable: false),
    data_table.column("links", "Links", sortable: false),
    data_table.column("load", "Load", sortable: false),
  ]
  live table = data_table.table(@rows, row => "{row.id}", @columns)

  <data_table.Table table={@table} label="Mounts" empty="This desk has no screens."/>
}

view Caption(plan: Plan, arrangement: Size) {
  <figcaption>
    <strong>{plan.arrangements[arrangement].name}</strong>
    for index, problem in editor.found_problems key index {
      if problem.affects(arrangement) {
        <p class="danger">{problem.describe(plan, editor.scenes)}</p>
      }
    }
  </figcaption>
}
