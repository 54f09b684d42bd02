// Shows where one screen's clamp works in each arrangement, with the desk's three edges laid out in
// a line. It explains why the recommended stretches end where they do.
import ./desk { Clamp, Desk, Edge, mark_spacing }
import ./editor
import ./survey { Stretch, Survey }

pub view Coverage(screen: Size) {
  some(some(survey)) = editor.surveys.get(screen) else return
  (desk, chosen) = (editor.plan.desk, editor.plan.screens[screen])

  <section class="coverage tone-{screen}">
    <header>
      <h2>"Where to clamp {chosen.panel.name}"</h2>
      <Recommendations screen={screen} survey={survey}/>
    </header>
    <div class="strips">
      <strong>"All of them"</strong>
      <Strip desk={desk} clamp={chosen.clamp} stretches={survey.overall}/>
      for index, stretches in survey.by_arrangement key index {
        <span>{editor.plan.arrangements[index].name}</span>
        <Strip desk={desk} clamp={chosen.clamp} stretches={stretches}/>
      }
      <div class="edges muted">
        for edge in Edge.all {
          <span style.flex-grow={desk.length_of(edge)}>{edge.label}</span>
        }
      </div>
    </div>
    <p class="legend muted">
      <span class="verdict-works">"Works"</span>
      <span class="verdict-blocked">"Reaches, but causes a clash"</span>
      <span class="now">"The clamp now"</span>
    </p>
  </section>
}

view Recommendations(screen: Size, survey: Survey) {
  stretches = survey.recommended()

  if stretches.is_empty() {
    <span class="badge danger">
      if survey.has_mark_in_reach() {
        "Every position in reach causes a clash"
      } else {
        "No position serves every arrangement"
      }
    </span>
  }
  for index, stretch in stretches key index {
    <button
      class="small"
      disabled={editor.plan.screens[screen].is_fitted}
      data-tip="Move the clamp to the middle of this stretch"
      on.click={editor.change(it => it.set_clamp(screen, stretch.edge, stretch.middle()))}
    >
      {stretch.describe()}
    </button>
  }
}

view Strip(desk: Desk, clamp: Clamp, stretches: List<Stretch>) {
  now = desk.unrolled(clamp.edge, clamp.offset)

  <svg
    viewBox="0 0 {desk.unrolled(:right, desk.depth)} 10"
    preserveAspectRatio="none"
    aria-hidden="true"
  >
    for index, stretch in stretches key index {
      (from, to) =
        (desk.unrolled(stretch.edge, stretch.from), desk.unrolled(stretch.edge, stretch.to))
      <rect
        class="verdict-{stretch.verdict.name}"
        x={min(from, to) - mark_spacing / 2}
        width={stretch.to - stretch.from + mark_spacing}
        height="10"
      />
    }
    <line x1={now} x2={now} y1="-2" y2="12"/>
  </svg>
}
