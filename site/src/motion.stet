// Swings the arms from one arrangement to the next. It blends the joints' angles and not their
// positions, so the links keep their lengths on the way.
import ./arm { Linkage }
import ./editor

const glide_milliseconds = 550.0

pub data Stance { linkage: Linkage, tilt: F64 }

var start: List<Stance> = []
var progress = 1.0

pub live is_gliding =
  @progress < 1.0 and editor.draft is none and @start.size == editor.plan.screens.size

// How each screen is drawn at this moment.
pub live stances = List.filled_by(editor.plan.screens.size, screen => stance(screen))

fn stance(screen: Size) -> Stance {
  linkage = editor.scenes[editor.arrangement].rigs[screen].linkage
  tilt = F64(editor.plan.place(editor.arrangement, screen).tilt)
  if not @is_gliding { return Stance { linkage, tilt } }

  from = @start[screen]
  remaining = 1.0 - @progress * @progress * (3.0 - 2.0 * @progress)
  Stance {
    linkage: linkage.bent_toward(from.linkage.pose, remaining),
    tilt: tilt + (from.tilt - tilt) * remaining,
  }
}

pub action glide_to(arrangement: Size) {
  restart if running

  @start = @stances
  @progress = if Window.matches_media("(prefers-reduced-motion: reduce)") { 1.0 } else { 0.0 }
  editor.show_arrangement(arrangement)
  began = await Window.next_frame()
  while @is_gliding {
    now = await Window.next_frame()
    @progress = (now - began) / glide_milliseconds
  }

  @progress = 1.0
}
