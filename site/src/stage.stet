// The large drawing of the arrangement that's being worked on.
import browser
import ./arm { Post }
import ./desk { Desk }
import ./dragging
import ./editor
import ./entries
import ./figures
import ./frame { wall_thickness }
import ./geometry { Point }
import ./motion
import ./pieces
import ./scene { Scene }
import ./survey { Stretch }

pub view Stage() {
  (plan, frame) = (editor.plan, editor.view_frame)

  // on.touchmove keeps a drag from scrolling in a browser that ignores the pieces' touch-action.
  <svg
    id="stage"
    viewBox="{frame.left} {frame.top} {frame.width()} {frame.height()}"
    font-size={frame.font_size()}
    style.--aspect={F64(frame.width()) / F64(frame.height())}
    role="group"
    aria-label="The desk from above"
    on.mount={entries.end_when_a_piece_is_touched(element)}
    on.pointermove={dragging.follow(event)}
    on.pointerdown={dragging.anchor(event)}
    on.pointerup={dragging.drop(event)}
    on.pointercancel={dragging.cancel(event)}
    on.touchmove={if editor.is_dragging { event.prevent_default() }}
  >
    <figures.Room desk={plan.desk} frame={frame}/>
    <Captions desk={plan.desk}/>
    for index, known in editor.surveys key index {
      survey = known else continue
      <g class="lane tone-{index}">
        for number, stretch in survey.overall key number {
          if stretch.verdict != :out_of_reach {
            <Band desk={plan.desk} lane={index} stretch={stretch}/>
          }
        }
      </g>
    }
    for index, stance in motion.stances key index {
      <pieces.Mount screen={index} linkage={stance.linkage}/>
    }
    for index, stance in motion.stances key index {
      <pieces.Monitor screen={index} linkage={stance.linkage} tilt={stance.tilt}/>
    }
    for index, screen in plan.screens key index {
      if screen.is_fitted {
        <Padlock screen={index} post={plan.desk.post(screen.clamp)}/>
      }
    }
    if motion.standstill is some(stopped) {
      <ClashMark at={stopped.contact}/>
    } else if not motion.is_playing {
      <Overlay scene={editor.scenes[editor.arrangement]}/>
    }
  </svg>
  if motion.standstill is some(stopped) { <Partway from={stopped.from} to={stopped.to}/> }
}

// Says why the drawing isn't that of the chosen arrangement.
view Partway(from: Size, to: Size) {
  names = editor.plan.arrangements.map(it => it.name)

  <p class="partway" role="status">
    "Partway from {names[from]} to {names[to]}. "
    <button class="link" on.click={motion.play_switch_to(editor.arrangement)}>
      "Back to {names[editor.arrangement]}"
    </button>
  </p>
}

// What's drawn over the arms once they've come to rest.
view Overlay(scene: Scene) {
  for index, rig in scene.rigs key index {
    if not rig.is_in_place { <pieces.Ghost screen={index} plate={rig.linkage.plate}/> }
  }
  if editor.selected is some(screen) { <pieces.TurnHandle screen={screen}/> }
  for index, clash in scene.clashes key index { <ClashMark at={clash.at}/> }
}

view Captions(desk: Desk) {
  <g class="captions">
    for x in 100..desk.width by 100 { <line x1={x} x2={x} y2={desk.depth}/> }
    for y in 100..desk.depth by 100 { <line y1={y} y2={y} x2={desk.width}/> }
    <text y={desk.depth + 50}>"{desk.width} × {desk.depth} mm, in 100 mm squares"</text>
    <text x="-180" y={-desk.wall_gap - wall_thickness / 2}>"Wall"</text>
  </g>
}

// Each screen has a lane outside the desk's edge, in which its stretches are drawn.
view Band(desk: Desk, lane: Size, stretch: Stretch) {
  out = 24 + 24 * Int(lane)
  (x1, y1, x2, y2) = match stretch.edge {
    :left => (-out, stretch.from, -out, stretch.to)
    :back => (stretch.from, -out, stretch.to, -out)
    :right => (desk.width + out, stretch.from, desk.width + out, stretch.to)
  }

  <line class="verdict-{stretch.verdict.name}" x1={x1} y1={y1} x2={x2} y2={y2}/>
}

// It's drawn after the screens, since a tilted one may lean over its own clamp.
view Padlock(screen: Size, post: Post) {
  <g class="padlock tone-{screen}" transform="translate({post.x} {post.y})">
    <circle r="36"/>
    <path d="M-11 -4 V-13 A11 11 0 0 1 11 -13 V-4"/>
    <rect x="-18" y="-5" width="36" height="27" rx="5"/>
  </g>
}

view ClashMark(at: Point) {
  <g class="clash" transform="translate({at.x.round()} {at.y.round()})">
    <circle class="glow" r="56"/>
    <circle r="28"/>
    <path d="M-10 -10 L10 10 M10 -10 L-10 10"/>
  </g>
}
