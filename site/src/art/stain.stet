// What an exit leaves behind: dye along the ground, and a note at each stall that it told about.
import ../rules/plan { Stall }
import ../rules/prints { Dye, Print }
import ../rules/queen { Exit, Finding }
import ../rules/vector { Vector }
import ./cloth { Emblem, Tile }
import ./shapes
import ./trail { Trail }

// All the dye of an exit that has been walked to its end.
pub view Stain(exit: Exit, index: Int) {
  live walked = Trail.of_exit(exit, index)

  <g class="stain dye-{exit.cloth.dye.name}">
    <g filter="url(#dye)">
      <Streak cloth={exit.cloth} points={@walked.points} index={index}/>
      if exit.call is not none { <Splash at={@walked.end()}/> }
    </g>
    for i in 7 + 2 * index..@walked.points.size - 4 by 15 {
      <g class="stamp" transform="{shapes.moved_to(@walked.points[i])} scale(0.85)">
        <Emblem motif={exit.cloth.motif}/>
      </g>
    }
  </g>
}

// An exit's number is in a burst where she cried out, or else on the gate that you left by. Marks
// at one place run together into one, so all the rims are drawn first and all the numbers last.
pub view Endings(exits: List<Exit>, picked_out: List<Int>) {
  live marks = List
    .filled_by(exits.size, index => Mark(exits, index))
    .filter(mark => picked_out.is_empty() or picked_out.has(mark.index))

  for mark in @marks { <g class="rim dye-{mark.dye.name}"><Blot mark={mark}/></g> }
  for mark in @marks { <g class="blank"><Blot mark={mark}/></g> }
  for mark in @marks {
    <g class="ending dye-{mark.dye.name}" transform={shapes.moved_to(mark.at)}>
      <text y="0.34em">{mark.index + 1}</text>
    </g>
  }
}

view Blot(mark: Mark) {
  <g transform={shapes.moved_to(mark.at)}>
    if mark.is_cry { <path d={shapes.burst(19.0)}/> } else { <circle r="11"/> }
  </g>
}

type Mark { key index: Int, dye: Dye, is_cry: Bool, at: Vector }

// The exits that end at one place have their numbers in a row about it.
fn Mark.new(exits: [Exit], index: Int) -> Mark {
  exit = exits[index]
  place = end_of(exit)
  earlier = exits[..index].count(other => end_of(other) == place)
  later = exits[index + 1..].count(other => end_of(other) == place)
  at = place + Vector(8.0 * F64(earlier - later), 0.0)
  Mark { index, dye: exit.cloth.dye, is_cry: exit.call is not none, at }
}

// This is the middle of the bunting, whichever way it was passed, or else the gate's arch.
fn end_of(exit: Exit) -> Vector {
  stops = exit.route.points()
  match exit.call {
    some(avenue) => (stops[avenue] + stops[avenue + 1]) / 2.0
    none => stops[stops.size - 1] - Vector(0.0, 34.0)
  }
}

pub view Streak(cloth: Print, points: List<Vector>, index: Int) {
  live phase = 2.0 * F64(index)

  <g class="dye-{cloth.dye.name}">
    <path
      class="bleed"
      d={shapes.brush_stroke(points, i => 17.0 + 6.0 * (i * 0.21 + @phase).sin())}
    />
    <path
      class="pigment"
      d={shapes.brush_stroke(points, i => 8.0 + 2.2 * (i * 0.37 + @phase).cos())}
    />
  </g>
}

view Splash(at: Vector) {
  <g transform={shapes.moved_to(at)}>
    <circle class="bleed" r="46"/>
    <circle class="pigment" r="28"/>
    for i in 0..11 {
      <circle class="pigment" transform="rotate({i * 137})" cx={36 + i * 7 % 24} r={2 + i % 4}/>
    }
  </g>
}

// These are drawn in a row below the stall's counter.
pub view Findings(stall: Stall, exits: List<Exit>) {
  live findings = exits.filter_map(exit => (exit.cloth, try exit.finding(stall)))

  for i, (print, finding) in @findings key i {
    <g transform="translate({27 * i - 27 * (@findings.size - 1) / 2} 53) scale(0.86)">
      <Note print={print} finding={finding}/>
    </g>
  }
}

pub view Note(print: Print, finding: Finding) {
  <g class="finding {finding.name}">
    <g class="tile"><Tile print={print}/></g>
    match finding {
      :silence => {
        <path class="strike-halo" d="M-13 13L13 -13"/>
        <path class="strike" d="M-13 13L13 -13"/>
      }
      :cry => {
        <circle class="alarm" cx="11" cy="-11" r="9"/>
        <path class="strike" d="M11 -16v5.5M11 -6v0"/>
      }
    }
  </g>
}
