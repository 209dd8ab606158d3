// The exits so far, in words.
import ../art/cloth { Swatch }
import ../names
import ../play
import ../rules/queen { Exit }
import ../tab/study

pub view Notebook() {
  live left = play.square.exits_allowed - play.exits.size

  <section class="notebook">
    <h2>"What she let slip" <small>"{@left.with_noun("exit", "exits")} left"</small></h2>
    <ol>
      for index, exit in play.exits key index { <li><Entry exit={exit} index={index}/></li> }
    </ol>
    if play.exits.is_empty() {
      <p>
        "Nothing yet. She always calls you back at the first true threat, and she never bluffs, so her silences tell you as much as her shouts."
      </p>
    } else if play.chalked.crosses.is_empty() and not play.current.is_over() {
      <p>"Tap a stall to chalk it out, once you’re sure that it hasn’t got {study.bolt_name}."</p>
    }
  </section>
}

view Entry(exit: Exit, index: Int) {
  live quiet = play.square.plan().stalls().filter(stall => exit.finding(stall) == :silence)
  live silences = "Silent at {@quiet.map(names.rival).join(", ")}."

  <button
    class="plain"
    title="Pick out this exit’s dye"
    aria-pressed={study.picked_out.has(index)}
    on.click={study.toggle_entry(index)}
  >
    <span class="ordinal">{index + 1}</span>
    <Swatch print={exit.cloth}/>
    <span class="heard">
      match exit.cry_gap() {
        some(gap) if @quiet.is_empty() => <strong>"Cried between {names.pair(gap)}."</strong>
        some(gap) => {
          "{@silences} " <strong>"Then cried between {names.pair(gap)}."</strong>
        }
        none => {
          <strong>"Let you go."</strong>
          if not @quiet.is_empty() { " {@silences}" }
        }
      }
    </span>
  </button>
}
