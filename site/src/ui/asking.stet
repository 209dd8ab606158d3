// Asking your niece whether a stall could hide the bolt that you're working on.
import icons { Icon }
import ../play
import ../rules/inquiry { Answer }
import ../rules/plan { Stall }
import ../rules/reasons { Spot }
import ../tab/study
import ../tab/taps
import ../walk
import ../zuzu
import ./checking { CheckLine, CheckSwitch }

pub view Asking() {
  <div class="buttons">
    if taps.next == :ask {
      <p class="invitation">"Tap a stall, and Zuzu will say if it could hide {study.bolt_name}."</p>
      <button on.click={back_out()}>"Never mind"</button>
    } else {
      <button id="ask" disabled={walk.is_under_way} on.click={begin()}>"Ask about a stall"</button>
    }
    if not play.current.is_over() { <CheckSwitch/> }
  </div>
  if not play.current.is_over() { <CheckLine/> }
  if (study.asked, study.answer) is (some(stall), some(answered)) {
    <Reply stall={stall} answered={answered}/>
  }
}

fn begin() {
  taps.begin_asking()
  Window.focus("stall-button-0")
}

pub fn back_out() {
  if taps.next != :ask { return }
  taps.stop_asking()
  Window.focus("ask")
}

view Reply(stall: Stall, answered: Answer) {
  live words = zuzu.words(answered, Spot { bolt: study.bolt, stall }, play.gossip, play.exits)

  <div id="answer" class="answer" tabindex="-1" role="group" aria-labelledby="answer-words">
    <p id="answer-words"><Quoted words={@words}/></p>
    <button
      class="icon ghost"
      aria-label="Dismiss her answer"
      title="Dismiss her answer"
      on.click={
        study.dismiss_answer()
        Window.focus("ask")
      }
    >
      <Icon name={icons.x}/>
    </button>
  </div>
}

pub view Quoted(words: zuzu.Words) {
  <cite>"Zuzu says: "</cite>
  <strong>{words.finding}</strong>
  " "
  <span>{words.because}</span>
}
