// The things on the stage that can be picked up. Each has an empty `on.pointermove`, which keeps
// the pointer's events coming when it leaves the stage.
import viewport
import ./arm { Linkage }
import ./dragging { pick_up }
import ./editor
import ./figures
import ./geometry { Point, degree, direction, to_degrees }
import ./labels
import ./rig

// A phone's drawing is small, so its words are larger, as the captions are in stage.css.
live font_size = F64(editor.view_frame.font_size()) * if viewport.width < 600 { 1.7 } else { 1.0 }

pub view Mount(screen: Size, linkage: Linkage) {
  mount = editor.plan.screens.get(screen) else return

  <g class="mount tone-{screen}">
    <g
      class="piece"
      class.fitted={mount.is_fitted}
      role="button"
      tabindex="0"
      aria-label="Move {mount.panel.name}’s clamp"
      on.pointerdown={pick_up(event, screen, :clamp)}
      on.pointermove={}
      on.focus={editor.select_screen(screen)}
      on.keydown={dragging.nudge_clamp(event, screen)}
    >
      <figures.Foot linkage={linkage}/>
    </g>
    <g class="inert"><figures.Links linkage={linkage}/></g>
  </g>
}

pub view Monitor(screen: Size, linkage: Linkage, tilt: F64) {
  panel = editor.plan.screens.get(screen)?.panel else return
  is_overloaded = editor.found_problems.has(:overloaded(screen))
  (behind, ahead) = rig.extent(panel, tilt)
  fits_on_glass = behind + ahead > 120.0

  <g
    class="piece monitor tone-{screen}"
    class.overloaded={is_overloaded}
    role="button"
    tabindex="0"
    aria-label="Move {panel.name}"
    on.pointerdown={pick_up(event, screen, :screen)}
    on.pointermove={}
    on.focus={editor.select_screen(screen)}
    on.keydown={dragging.nudge_screen(event, screen)}
  >
    <figures.Display panel={panel} at={linkage.plate} facing={linkage.facing()} tilt={tilt}/>
    <g transform="translate({linkage.plate.x} {linkage.plate.y}) rotate({to_degrees(linkage.facing())})">
      // An upright screen is thin, so it can be picked up from a little way off.
      <rect class="margin" x={-panel.width / 2} y="-20" width={panel.width} height="110"/>
      <text
        font-size={@font_size}
        class.on-glass={fits_on_glass}
        y={if fits_on_glass { (ahead - behind) / 2.0 } else { ahead + 28.0 }}
      >
        {labels.label(panel, is_overloaded, @font_size)}
      </text>
    </g>
  </g>
}

// The outline of a screen in the place that its arm can't reach.
pub view Ghost(screen: Size, plate: Point) {
  panel = editor.plan.screens.get(screen)?.panel else return
  place = editor.plan.place(editor.arrangement, screen)

  <g class="piece" on.pointerdown={pick_up(event, screen, :screen)} on.pointermove={}>
    <figures.Outline panel={panel} place={place} plate={plate}/>
  </g>
}

pub view TurnHandle(screen: Size) {
  panel = editor.plan.screens.get(screen)?.panel else return
  place = editor.plan.place(editor.arrangement, screen)
  (_, ahead) = rig.extent(panel, F64(place.tilt))
  in_front = place.point() + direction(place.turn * degree) * (ahead + 85.0)
  (x, y) = editor.view_frame.confine(in_front)

  <g
    class="piece turn-handle tone-{screen}"
    transform="translate({x} {y}) rotate({place.turn})"
    on.pointerdown={pick_up(event, screen, :turn_handle)}
    on.pointermove={}
  >
    <title>"Drag to turn {panel.name}"</title>
    <circle class="margin" cy="15" r="50"/>
    <circle class="knob" r="29"/>
    <path d="M-16 -4 Q0 14 16 -4 M-16 6 V-5 H-6 M16 6 V-5 H6"/>
  </g>
}
