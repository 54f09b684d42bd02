// The fields for where one screen goes in the arrangement that's shown.
import icons { Icon }
import widgets/toasts
import ./arm { Linkage }
import ./editor
import ./geometry { in_degrees }
import ./measure { Measure }
import ./reach { Bend, Place, bend_of }
import ./scene { Scene }
import ./spans

pub view PlaceFields(screen: Size) {
  rig = editor.scenes[editor.arrangement].rigs.get(screen) else return
  place = editor.plan.place(editor.arrangement, screen)

  <h3>"Its place in {editor.plan.arrangements[editor.arrangement].name}"</h3>
  <Position place={place} on.move={editor.move_screen(screen, value)}/>
  <div class="row">
    <button
      class="small"
      on.click={editor.move_screen(screen, place.turned_toward(editor.plan.desk.eyes()))}
    >
      <Icon name={icons.eye}/>"Face the artist"
    </button>
    <button class="small" disabled={not rig.is_in_place} on.click={flip_elbow(screen, place)}>
      <Icon name={icons.flip_horizontal_2}/>"Flip the elbow"
    </button>
  </div>
  <Readings linkage={rig.linkage}/>
}

view Position(place: Place, on.move: Place) {
  <div class="fields position">
    <Measure
      label="Across"
      span={spans.coordinate}
      number={place.x}
      on.change={on.move(Place { ..place, x: value })}
    />
    <Measure
      label="Forward"
      span={spans.coordinate}
      number={place.y}
      on.change={on.move(Place { ..place, y: value })}
    />
    <Measure
      label="Turn"
      span={spans.turn}
      number={place.turn}
      on.change={on.move(Place { ..place, turn: value })}
    />
    <Measure
      label="Tilt back"
      span={spans.tilt}
      number={place.tilt}
      on.change={on.move(Place { ..place, tilt: value })}
    />
  </div>
}

view Readings(linkage: Linkage) {
  distance = linkage.plate.distance(editor.plan.desk.eyes())

  <dl class="readings">
    <div><dt>"Swing"</dt><dd>{in_degrees(linkage.pose.swing)}</dd></div>
    <div><dt>"Elbow"</dt><dd>{in_degrees(linkage.pose.elbow)}</dd></div>
    <div><dt>"Swivel"</dt><dd>{in_degrees(linkage.pose.swivel)}</dd></div>
    <div><dt>"To the eyes"</dt><dd>"{distance.to_fixed(0)} mm"</dd></div>
  </dl>
}

// The solver only takes a place's bend if it's free to, so the flip is tried before it's made.
fn flip_elbow(screen: Size, place: Place) {
  is_clockwise = bend_in(editor.scenes[editor.arrangement], screen) == :clockwise
  bend: Bend = if is_clockwise { :counterclockwise } else { :clockwise }
  var flipped = copy editor.plan
  flipped.set_place(editor.arrangement, screen, Place { ..place, bend })
  if bend_in(scene.solve(flipped, editor.arrangement), screen) == bend {
    editor.replace_plan(flipped)
  } else {
    // A flip ends any drag, whether or not it's made.
    editor.cancel_drag()
    toasts.show("Bent the other way, this arm would pass a joint’s limit or hit something.")
  }
}

fn bend_in(solved: Scene, screen: Size) -> Bend { bend_of(solved.rigs[screen].linkage) }
