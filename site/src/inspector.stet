// The side panel, where the desk and its screens are entered.
import icons { Icon }
import widgets/menus
import widgets/tabs
import widgets/toasts
import ./catalog { Preset }
import ./desk { Desk }
import ./editor
import ./measure { Measure }
import ./place_fields { PlaceFields }
import ./plan { max_screens }
import ./screen_fields { ScreenFields }
import ./spans

pub view Inspector() {
  <aside aria-label="Measurements">
    <DeskFields desk={editor.plan.desk}/>
    <section>
      <header><h2>"Screens"</h2><AddScreen/></header>
      if editor.selected is some(screen) {
        <ScreenTabs selected={screen}/>
        <tabs.Panel id="screens" class="screen-panel">
          <ScreenFields key={screen} screen={screen}/>
          <PlaceFields key="{editor.arrangement} {screen}" screen={screen}/>
        </tabs.Panel>
      } else {
        <p class="empty">"This desk has no screens yet. Add one, and it comes with its own arm."</p>
      }
    </section>
  </aside>
}

view DeskFields(desk: Desk) {
  fn set(changed: Desk) {
    if editor.plan.fitted_beyond(changed) is some(screen) {
      name = editor.plan.screens[screen].panel.name
      advice = "Untick “Already fitted” first."
      toasts.show("{name}’s fitted clamp would be off a desk that small. {advice}", kind: :warning)
    } else {
      editor.change(it => it.set_desk(changed))
    }
  }

  <section>
    <h2>"Desk"</h2>
    <div class="fields">
      <Measure
        label="Desk width"
        span={spans.desk_width}
        number={desk.width}
        on.change={set(Desk { ..desk, width: value })}
      />
      <Measure
        label="Desk depth"
        span={spans.desk_depth}
        number={desk.depth}
        on.change={set(Desk { ..desk, depth: value })}
      />
      <Measure
        label="Gap to wall"
        span={spans.wall_gap}
        number={desk.wall_gap}
        on.change={set(Desk { ..desk, wall_gap: value })}
      />
    </div>
  </section>
}

view ScreenTabs(selected: Size) {
  <tabs.Tabs
    id="screens"
    class="screen-tabs"
    aria-label="Screens"
    items={List.filled_by(editor.plan.screens.size, index => Size(index))}
    selected={selected}
    on.select={editor.select_screen(value)}
  >
    view label(index) {
      name = editor.plan.screens.get(index)?.panel.name else return
      <span class="screen-name tone-{index}">{name}</span>
    }
  </tabs.Tabs>
}

view AddScreen() {
  <menus.Menu class="small" disabled={editor.plan.screens.size == max_screens}>
    view label() { <Icon name={icons.plus}/>"Add screen" }
    for index, preset in catalog.presets key index {
      <menus.MenuItem on.click={add_screen(preset)}>{preset.panel.name}</menus.MenuItem>
    }
  </menus.Menu>
}

fn add_screen(preset: Preset) {
  if not editor.change(it => preset.add_to(edit it)) { return }
  editor.select_screen(Size(editor.plan.screens.size - 1))
}
