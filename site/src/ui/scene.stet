// The picture of the market, from the ground up.
import ../art/ground { Bunting, Gates, Ground }
import ../art/queen { Mood, Pavilion, Queen }
import ../art/shapes
import ../art/skyline { Skyline, Trees }
import ../art/stain { Endings, Findings, Stain, Streak }
import ../art/stall { AskedMark, Booth, ChalkCross, LookalikeCross }
import ../art/unveiling { Bolt, Confetti }
import ../art/walker { Figure, Walker }
import ../art/watercolor { Sheet }
import ../play
import ../rules/chalk { Cross }
import ../rules/deduction { TellingBolt, twin }
import ../rules/plan { Stall }
import ../tab/draft
import ../tab/study
import ../tab/taps
import ../walk
import ./stalls { StallButtons }
import ./waymarks { Waymarks }

const at_throne = "translate(550 252)"

pub view Scene() {
  <section class="scene" aria-label={play.square.title}>
    <Backdrop/>
    <Sheet><g transform={at_throne}><Queen finest={play.gossip.finest()} mood={mood()}/></g></Sheet>
    for index, exit in play.exits key index {
      <div class="dried" class.faded={is_faded(index)}>
        <Sheet><Stain exit={exit} index={index}/></Sheet>
      </div>
    }
    <Stalls/>
    if taps.next == :ask or not play.current.is_over() { <StallButtons/> }
    if draft.can_trace { <Waymarks/> }
    <Sheet><Endings exits={play.exits} picked_out={study.picked_out}/></Sheet>
    <Sheet><You/></Sheet>
    if mood() == :saluting { <Sheet><Confetti cloths={play.gossip.cloths}/></Sheet> }
  </section>
}

fn is_faded(index: Int) -> Bool {
  not study.picked_out.is_empty() and not study.picked_out.has(index)
}

fn mood() -> Mood {
  if walk.is_under_way { return :wary }
  if play.current.is_over() {
    return if play.current.is_won() { :saluting } else { :serene }
  }

  if walk.beat == :halted and play.exits.last()?.call is not none { :crying } else { :serene }
}

view Backdrop() {
  <Sheet>
    <Skyline square={play.square} seed={play.seed}/>
    <Ground square={play.square}/>
    <Trees square={play.square}/>
    <Bunting square={play.square}/>
    <g transform={at_throne}><Pavilion cloths={play.gossip.cloths}/></g>
  </Sheet>
}

view Stalls() {
  <Sheet>
    <Gates square={play.square}/>
    for i in 0..play.stall_count {
      <g transform={at_stall(i)}><Booth square={play.square} stall={i}/></g>
    }
  </Sheet>
  <Sheet>
    for i in 0..play.stall_count {
      <g id="stall-{i}" transform={at_stall(i)}>
        if play.unveiled is some(bolts) {
          print = bolts[i]
          <Bolt
            print={print}
            is_twin={print == play.gossip.finest()}
            is_telling={play.telling_bolts.has(print)}
          />
        } else {
          <Crosses stall={i}/>
        }
        if study.asked == i { <AskedMark/> }
        <Findings stall={i} exits={play.exits}/>
      </g>
    }
  </Sheet>
}

view Crosses(stall: Stall) {
  for bolt, print in play.telling_bolts key bolt {
    if not play.chalked.has(bolt, stall) { continue }
    is_ringed = study.ringed.has(Cross { bolt, stall })
    if bolt == twin {
      <ChalkCross is_ringed={is_ringed}/>
    } else {
      <g transform={on_roof(bolt)}><LookalikeCross print={print} is_ringed={is_ringed}/></g>
    }
  }
}

// Each look-alike has its own end of the roof. In the morning, a dot comes close above some stalls.
fn on_roof(bolt: TellingBolt) -> Text {
  "translate({if bolt == 1 { -44 } else { 44 }} {if play.square == :morning { -28 } else { -43 }})"
}

fn at_stall(i: Int) -> Text { shapes.moved_to(play.square.plan().center_of(i)) }

view You() {
  if walk.course is some(course) {
    if play.is_storming {
      <Streak cloth={draft.held} points={course.points_within(walk.paces)} index={play.exits.size}/>
    }
    <Walker
      print={draft.held}
      course={course}
      paces={walk.paces}
      is_moving={walk.beat == :walking}
    />
  } else {
    <Figure print={draft.held} at={walker.haggling_place}/>
  }
}
