// The fields for one screen, its arm and its clamp, which hold in every arrangement.
import ./arm { Arm }
import ./desk { Clamp, Edge, mark_spacing }
import ./editor
import ./measure { Measure, WeightField }
import ./plan { Panel }
import ./spans

pub view ScreenFields(screen: Size) {
  chosen = editor.plan.screens.get(screen) else return

  <PanelFields screen={screen} panel={chosen.panel}/>
  <h3>"Its arm"</h3>
  <ArmFields screen={screen} arm={chosen.arm}>
    <Load screen={screen} panel={chosen.panel} arm={chosen.arm}/>
    <ClampFields screen={screen} clamp={chosen.clamp} is_fitted={chosen.is_fitted}/>
  </ArmFields>
}

view PanelFields(screen: Size, panel: Panel) {
  fn set(changed: Panel) { editor.change(it => it.set_panel(screen, changed)) }

  <div class="naming">
    <input
      aria-label="Screen name"
      value={panel.name}
      on.change={set(Panel { ..panel, name: value })}
    />
    <button
      class="ghost"
      aria-label="Remove {panel.name}"
      on.click={editor.change(it => it.remove_screen(screen))}
    >
      "Remove"
    </button>
  </div>
  <div class="fields">
    <Measure
      label="Width"
      span={spans.panel_size}
      number={panel.width}
      on.change={set(Panel { ..panel, width: value })}
    />
    <Measure
      label="Height"
      span={spans.panel_size}
      number={panel.height}
      on.change={set(Panel { ..panel, height: value })}
    />
    <WeightField
      label="Weight"
      weight={panel.weight}
      on.change={set(Panel { ..panel, weight: value })}
    />
  </div>
}

view ArmFields(screen: Size, arm: Arm, children: view()) {
  fn set(changed: Arm) { editor.change(it => it.set_arm(screen, changed)) }

  <div class="fields">
    <Measure
      label="Upper link"
      span={spans.link_length}
      number={arm.upper}
      on.change={set(Arm { ..arm, upper: value })}
    />
    <Measure
      label="Forearm"
      span={spans.link_length}
      number={arm.forearm}
      on.change={set(Arm { ..arm, forearm: value })}
    />
    <Measure
      label="Head"
      span={spans.head_length}
      number={arm.head}
      on.change={set(Arm { ..arm, head: value })}
    />
    <Measure
      label="Swing limit"
      span={spans.joint_limit}
      number={arm.swing_limit}
      on.change={set(Arm { ..arm, swing_limit: value })}
    />
    <Measure
      label="Elbow limit"
      span={spans.joint_limit}
      number={arm.elbow_limit}
      on.change={set(Arm { ..arm, elbow_limit: value })}
    />
    <Measure
      label="Swivel limit"
      span={spans.joint_limit}
      number={arm.swivel_limit}
      on.change={set(Arm { ..arm, swivel_limit: value })}
    />
    <WeightField
      label="Weight limit"
      weight={arm.weight_limit}
      on.change={set(Arm { ..arm, weight_limit: value })}
    />
    children()
  </div>
}

view ClampFields(screen: Size, clamp: Clamp, is_fitted: Bool) {
  <label>
    "Clamped to"
    <select
      disabled={is_fitted}
      value={clamp.edge}
      on.change={editor.change(it => it.set_clamp(screen, value, clamp.offset))}
    >
      for edge in Edge.all { <option value={edge.name}>{edge.label}</option> }
    </select>
  </label>
  <Measure
    label="From {clamp.edge.measured_from}"
    span={spans.offset}
    step={mark_spacing}
    disabled={is_fitted}
    number={clamp.offset}
    on.change={editor.change(it => it.set_clamp(screen, clamp.edge, value))}
  />
  <label class="fitted">
    "Already fitted"
    <input
      type="checkbox"
      checked={is_fitted}
      on.change={editor.change(it => it.set_fitted(screen, checked))}
    />
  </label>
}

view Load(screen: Size, panel: Panel, arm: Arm) {
  is_overloaded = editor.found_problems.has(:overloaded(screen))
  percent = min(100 * panel.weight.units / arm.weight_limit.units, 100)

  <p class="load tone-{screen}" class.danger={is_overloaded}>
    <span class="track"><span style.width="{percent}%"></span></span>
    if is_overloaded {
      <strong>"Overloaded by {panel.weight - arm.weight_limit} kg"</strong>
    } else {
      "{arm.weight_limit - panel.weight} kg to spare"
    }
  </p>
}
