// The row of arrangements, each with a small drawing and a count of its problems.
import widgets/tabs
import ./editor
import ./figures { Miniature }

pub view ArrangementTabs() {
  <div class="arrangements">
    <tabs.Tabs
      id="arrangements"
      aria-label="Arrangements"
      items={List.filled_by(editor.plan.arrangements.size, index => Size(index))}
      selected={editor.arrangement}
      on.select={editor.show_arrangement(value)}
    >
      view label(index) { <Summary index={index}/> }
    </tabs.Tabs>
  </div>
}

view Summary(index: Size) {
  scene = editor.scenes.get(index) else return
  count = editor.found_problems.count(problem => (problem.arrangement() else index) == index)

  <span class="thumbnail"><Miniature plan={editor.plan} arrangement={index} scene={scene}/></span>
  <span class="words">
    <strong>{editor.plan.arrangements[index].name}</strong>
    if count == 0 {
      <small class="success">"Clear"</small>
    } else {
      <small class="danger">{count.with_noun("problem")}</small>
    }
  </span>
}
