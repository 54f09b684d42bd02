// Plays the switch from one arrangement to the next. It blends the joints' angles and not their
// positions, so the links keep their lengths on the way.
import ./editor
import ./geometry { Point }
import ./move { Rest, Stance }
import ./plan { Plan }

// How long it takes to move one screen, to swing them all at once, and to finish a switch that
// another has interrupted.
const move_milliseconds = 400.0
const swing_milliseconds = 550.0
const hurry_milliseconds = 150.0

// A blocked switch, stopped at its first hit.
pub data Standstill { from: Size, to: Size, stances: List<Stance>, contact: Point }

// How all the screens stand at a time in the play.
data Keyframe { at: F64, stances: List<Stance> }

var keyframes: List<Keyframe> = []
var elapsed = 0.0
var last_standstill: Standstill? = none

// A drag or a change to the plan ends a play or a standstill, which was worked out for this one.
var played: Plan? = none
live is_current = not editor.is_dragging and @played == editor.plan

live ahead = if @is_current { @keyframes.filter(it => it.at > @elapsed) } else { [] }
pub live is_playing = not @ahead.is_empty()
pub live standstill = if @is_current { @last_standstill } else { none }

live at_rest = List.filled_by(editor.plan.screens.size, screen => {
  rig = editor.scenes[editor.arrangement].rigs[screen]
  Rest { rig, place: editor.plan.place(editor.arrangement, screen) }.stance()
})

// How each screen is drawn at this moment.
pub live stances = stances_now()

fn stances_now() -> List<Stance> {
  if @standstill is some(stopped) { return stopped.stances }
  next = @ahead.first() else return @at_rest
  last = @keyframes[@keyframes.size - @ahead.size - 1]
  progress = (@elapsed - last.at) / (next.at - last.at)
  remaining = 1.0 - progress * progress * (3.0 - 2.0 * progress)
  List.filled_by(next.stances.size, it => next.stances[it].toward(last.stances[it], remaining))
}

// It moves one screen at a time, or swings them all at once if the switch is blocked or not
// checked.
pub action play_switch_to(arrangement: Size) {
  restart if running

  var frames: List<Keyframe> = [Keyframe { at: 0.0, stances: @stances }]
  from = editor.arrangement
  unfinished: List<List<Stance>> = if @standstill is none {
    @ahead.map(it => it.stances)
  } else {
    [@at_rest]
  }

  @last_standstill = none
  editor.show_arrangement(arrangement)
  if editor.switches?.stages(from, arrangement) is some(stages) {
    for stage in unfinished {
      add(edit frames, stage, hurry_milliseconds / F64(unfinished.size))
    }

    for stage in stages { add(edit frames, stage, move_milliseconds) }
  } else {
    add(edit frames, @at_rest, swing_milliseconds)
  }

  @keyframes = if Window.matches_media("(prefers-reduced-motion: reduce)") { [] } else { frames }
  @elapsed = 0.0
  @played = editor.plan
  began = await Window.next_frame()
  while @is_playing {
    now = await Window.next_frame()
    @elapsed = now - began
  }

  @keyframes = []
}

pub action show_first_hit(from: Size, to: Size) {
  restart if running

  play_switch_to.stop()
  @keyframes = []
  editor.show_arrangement(if editor.arrangement == to { to } else { from })
  switches = editor.switches else return
  :blocked(first) = switches.way(from, to) else return
  at_hit = switches.stances_at_hit(from, to, first)
  @last_standstill = Standstill { from, to, stances: at_hit, contact: first.hit.clash.at }
  @played = editor.plan

  // Otherwise it would come back when a change was undone, or a drag canceled.
  await until not @is_current
  @last_standstill = none
}

fn add(edit frames: List<Keyframe>, stances: List<Stance>, milliseconds: F64) {
  frames.push(Keyframe { at: frames[frames.size - 1].at + milliseconds, stances })
}
