// The pieces that a drawing of the plan is made of. Their units are millimeters.
import ./arm { Linkage }
import ./desk { Desk, foot_radius }
import ./frame { Frame, wall_thickness }
import ./geometry { Point, to_degrees }
import ./plan { Panel, Plan }
import ./reach { Place }
import ./rig { link_radius }
import ./scene { Scene }

// A whole arrangement, with nothing to drag.
pub view Miniature(plan: Plan, arrangement: Size, scene: Scene, shows_misses: Bool = false) {
  frame = Frame(plan)

  <svg
    class="miniature"
    viewBox="{frame.left} {frame.top} {frame.width()} {frame.height()}"
    aria-hidden="true"
  >
    <Room desk={plan.desk} frame={frame}/>
    for index, rig in scene.rigs key index {
      tilt = plan.place(arrangement, index).tilt
      <g class="tone-{index}">
        <Foot linkage={rig.linkage}/>
        <Links linkage={rig.linkage}/>
        <Display
          panel={plan.screens[index].panel}
          at={rig.linkage.plate}
          facing={rig.linkage.facing()}
          tilt={F64(tilt)}
        />
      </g>
    }
    for index, rig in scene.rigs key index {
      if shows_misses and not rig.is_in_place {
        (panel, place) = (plan.screens[index].panel, plan.place(arrangement, index))
        <Outline panel={panel} place={place} plate={rig.linkage.plate}/>
      }
    }
  </svg>
}

// The dashed outline of a screen in the place that its arm can't reach.
pub view Outline(panel: Panel, place: Place, plate: Point) {
  (behind, ahead) = rig.extent(panel, F64(place.tilt))

  <g class="wanted">
    <line x1={plate.x} y1={plate.y} x2={place.x} y2={place.y}/>
    <rect
      transform="translate({place.x} {place.y}) rotate({place.turn})"
      x={-panel.width / 2}
      y={-behind}
      width={panel.width}
      height={behind + ahead}
      rx="12"
    />
  </g>
}

pub view Room(desk: Desk, frame: Frame) {
  eyes = desk.eyes()

  <rect
    class="wall"
    x={frame.left - frame.width()}
    y={-desk.wall_gap - wall_thickness}
    width={3 * frame.width()}
    height={wall_thickness}
  />
  <rect class="desk" width={desk.width} height={desk.depth} rx="10"/>
  <g class="artist" transform="translate({eyes.x} {eyes.y})">
    <rect x="-200" y="15" width="400" height="100" rx="50"/>
    <path d="M-16 -18 L0 -44 L16 -18 A68 68 0 1 1 -16 -18 Z"/>
  </g>
}

// The clamp, whose jaw reaches back over the desk's edge.
pub view Foot(linkage: Linkage) {
  post = linkage.post

  <g class="foot" transform="translate({post.x} {post.y}) rotate({to_degrees(post.heading)})">
    <rect x="-36" y={-foot_radius - 8} width="72" height={foot_radius} rx="6"/>
    <circle r={foot_radius}/>
  </g>
}

pub view Links(linkage: Linkage) {
  <g class="links">
    <Link from={linkage.shoulder} to={linkage.elbow}/>
    <Link from={linkage.elbow} to={linkage.wrist}/>
    <Link from={linkage.wrist} to={linkage.plate}/>
  </g>
}

view Link(from: Point, to: Point) {
  <line
    class="link-edge"
    x1={from.x}
    y1={from.y}
    x2={to.x}
    y2={to.y}
    stroke-width={2.0 * link_radius}
  />
  <line
    class="link-face"
    x1={from.x}
    y1={from.y}
    x2={to.x}
    y2={to.y}
    stroke-width={2.0 * link_radius - 10.0}
  />
  <circle class="joint" cx={from.x} cy={from.y} r="11"/>
}

// A screen, whose glass comes into view as it tilts back.
pub view Display(panel: Panel, at: Point, facing: Int, tilt: F64) {
  (behind, ahead) = rig.extent(panel, tilt)
  (width, depth) = (F64(panel.width), behind + ahead)
  glass_depth = max(depth - 44.0, 10.0)

  <g class="display" transform="translate({at.x} {at.y}) rotate({to_degrees(facing)})">
    <rect class="case" x={-width / 2.0} y={-behind} width={width} height={depth} rx="12"/>
    <rect
      class="glass"
      x={16.0 - width / 2.0}
      y={ahead - glass_depth - min(depth / 6.0, 16.0)}
      width={width - 32.0}
      height={glass_depth}
      rx="5"
    />
  </g>
}
