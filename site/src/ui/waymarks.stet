// The route that's being traced, and a button at each junction to trace it by.
import ../art/shapes
import ../art/watercolor { Sheet }
import ../names
import ../play
import ../rules/plan { Junction }
import ../rules/vector { Vector }
import ../tab/draft
import ../tab/study
import ../tab/taps
import ../walk

// How close a drag has to come to a junction, in the picture's units.
const reach = 46.0

// A press that moves by fewer pixels than this is still a tap.
const slip = 8.0

pub view Waymarks() {
  var pressed: (Junction, Vector)? = none

  // A drag ends with a click on the junction that it began at, which mustn't cut the route back.
  var is_drag = false
  live next_steps = draft.path.next_steps()

  fn press(junction: Junction, pointer: PointerEvent) {
    if not may_be_second_press() { draft.head_for(junction) }
    @pressed = (junction, Vector(pointer.client_x, pointer.client_y))
    @is_drag = false
  }

  fn drag(pointer: PointerEvent) {
    (first, start) = @pressed else return
    if not @is_drag {
      if start.distance_to(Vector(pointer.client_x, pointer.client_y)) < slip { return }
      @is_drag = true
      draft.head_for(first)
    }

    point = Vector(pointer.x, pointer.y) * (shapes.width / pointer.width)
    if junction_near(point) is some(junction) { draft.drag_to(junction) }
  }

  <Sheet>
    <path class="halo" d={shapes.line(draft.path.points())}/>
    <path class="traced dye-{draft.held.dye.name}" d={shapes.line(draft.path.points())}/>
  </Sheet>

  // The dots are put away during a question, so that a tap that misses its stall can't change the
  // route.
  <div
    class="waymarks dye-{draft.held.dye.name}"
    hidden={taps.next == :ask}
    role="group"
    aria-label="Your route"
    on.pointermove={drag(event)}
    on.pointerup={@pressed = none}
    on.pointercancel={@pressed = none}
  >
    for junction, point in play.square.plan().junctions key junction {
      is_next = @next_steps.has(junction)

      // Stet has an element follow the pointer beyond its edges only if it has `on.pointermove` as
      // well as `on.pointerdown`. So a dot has an empty one, and the moves bubble up to `drag`.
      <button
        class="plain waymark"
        id="junction-{junction}"
        class.next={is_next}
        class.taken={draft.path.stops.has(junction)}
        style.left="{100.0 * point.x / shapes.width}%"
        style.top="{100.0 * point.y / shapes.height}%"
        tabindex={if is_next { 0 } else { -1 }}
        aria-label={label(junction, is_next)}
        on.pointerdown={if event.button == 0 { press(junction, event) }}
        on.pointermove={}
        on.click={
          if event.click_count == 0 {
            step_by_keyboard(junction)
          } else if not @is_drag {
            draft.head_for(junction)
          }
        }
      ></button>
    }
  </div>
}

// Stet drops the second click of a double press that has brought a dot under the pointer, but not
// its `pointerdown`. So after a question or a walk, a dot waits for the click or the drag.
fn may_be_second_press() -> Bool { study.asked is not none or walk.beat == :halted }

fn junction_near(point: Vector) -> Junction? {
  junctions = play.square.plan().junctions
  nearest = try junctions.min_by(at => at.distance_to(point))
  if nearest.distance_to(point) < reach { junctions.find(nearest) } else { none }
}

// The focus moves on to the next choice, so that Tab and Enter are enough to trace a route.
fn step_by_keyboard(junction: Junction) {
  draft.head_for(junction)
  match draft.path.next_steps().min() {
    some(next) => Window.focus("junction-{next}")
    none => Window.focus("storm-off")
  }
}

fn label(junction: Junction, is_next: Bool) -> Text {
  layout = play.square.plan()
  if layout.gates.get(junction) is some(gate) { return "Leave by {gate}" }
  if not is_next { return "Head for corner {junction + 1}" }
  if layout.gap(draft.path.end(), junction) is some(gap) { return "Pass between {names.pair(gap)}" }
  "Go round the outside of {names.rival(layout.stalls_beside(draft.path.end(), junction)[0])}"
}
