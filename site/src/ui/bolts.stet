// The choice of a telling bolt to work on.
import ../art/cloth { Swatch }
import ../names
import ../play
import ../tab/study
import ./asking { Asking }

pub view Bolts() {
  <section>
    <h2>"Work on a bolt"</h2>
    <div class="bolts">
      for bolt, print in play.telling_bolts key bolt {
        name = names.bolt(play.telling_bolts, bolt)
        <button
          class="plain"
          aria-label="Work on {name}"
          aria-pressed={bolt == study.bolt}
          on.click={study.work_on(bolt)}
        >
          <Swatch print={print}/><span>{name}</span>
        </button>
      }
    </div>
    <Asking/>
  </section>
}
