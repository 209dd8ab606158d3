// The performance of a walk. The game has already recorded it, so it can be cut short at any time.
import ./art/trail { Trail }

const paces_a_second = 38.0

pub type Beat = waiting | protesting | walking | halted

// With reduced motion, one halt can follow another, and only the course shows that it's a new one.
pub var beat = Beat.waiting
pub var course: Trail? = none
pub var paces = 0.0

// Until the walker halts, the page mustn't show how the walk turns out.
pub live is_under_way = @beat is :protesting | :walking

pub action perform(along: Trail) {
  restart if running

  @course = along
  @paces = 0.0
  @beat = :protesting
  if Window.matches_media("(prefers-reduced-motion: reduce)") { return halt() }
  await sleep(900ms)
  @beat = :walking
  var last_frame = await Window.next_frame()
  while @paces < along.paces() {
    now = await Window.next_frame()

    // A hidden tab gets no frames, so a long gap counts as a short one.
    @paces += paces_a_second * min(now - last_frame, 250.0) / 1000.0
    last_frame = now
  }

  halt()
}

fn halt() {
  @paces = @course?.paces() else 0.0
  @beat = :halted
}

pub fn hurry() {
  if not @is_under_way { return }
  perform.stop()
  halt()
}

pub fn return_to_queen() {
  perform.stop()
  @course = none
  @beat = :waiting
}
