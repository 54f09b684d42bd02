// The list of the plan's problems.
import icons { Icon }
import ./editor
import ./motion
import ./problems { Problem }

pub view Findings() {
  count = editor.found_problems.size

  <section class="findings" aria-label="Problems">
    <h2 role="status">
      if count > 0 {
        <span class="danger"><Icon name={icons.triangle_alert}/>{count.with_noun("problem")}</span>
      } else if editor.switches is none {
        <span><Icon name={icons.circle_ellipsis}/>"Clear at rest"</span>
      } else {
        <span class="success"><Icon name={icons.circle_check}/>"No problems"</span>
      }
    </h2>
    if count > 0 {
      <ul>
        for index, problem in most_pressing_first() key index { <Finding problem={problem}/> }
      </ul>
    } else if editor.plan.screens.is_empty() {
      <p>"Enter the desk’s size and its gap to the wall, and then add a screen."</p>
    } else {
      <p class="muted">
        "In every arrangement, each arm carries its screen, reaches it, and clears the wall and its neighbors."
      </p>
      <p>
        "Drag a screen, and its arm follows. The solid bands by the desk’s edge show where each clamp works."
      </p>
    }
  </section>
}

// The problems of every arrangement come first, and then those of the one that's shown.
fn most_pressing_first() -> List<Problem> {
  editor.found_problems.sorted_by(problem => not problem.affects(editor.arrangement))
}

view Finding(problem: Problem) {
  words = problem.describe(editor.plan, editor.scenes)

  <li>
    if problem.arrangement() is some(index) {
      <button class="link" on.click={motion.play_switch_to(index)}>
        "{editor.plan.arrangements[index].name}:"
      </button>
      " "
    }
    if problem is :blocked_switch(from, to, _, _) {
      <button class="link sentence" on.click={motion.show_first_hit(from, to)}>{words}</button>
    } else {
      {words}
    }
  </li>
}
