// What an exit leaves behind: dye along the ground, and a note at each stall that it told about.
import ../rules/plan { Stall }
import ../rules/prints { Print }
import ../rules/queen { Exit, Finding }
import ../rules/vector { Vector }
import ./cloth { Emblem, Tile }
import ./shapes
import ./trail { Trail }

pub view Wash(exit: Exit, index: Int) {
  live walked = Trail.of_exit(exit, index)

  <g class="wash dye-{exit.cloth.dye.name}">
    <g filter="url(#dye)">
      <Stain cloth={exit.cloth} points={@walked.points} index={index}/>
      if exit.call is not none { <Splash at={@walked.end()}/> }
    </g>
    for i in 7 + 2 * index..@walked.points.size - 4 by 15 {
      <g class="stamp" transform="{shapes.moved_to(@walked.points[i])} scale(0.85)">
        <Emblem motif={exit.cloth.motif}/>
      </g>
    }
  </g>
}

// An exit's number is in a burst where she cried out, or else on the gate that you left by.
pub view Ending(exit: Exit, index: Int) {
  live lift = if exit.call is none { Vector(F64(16 * index - 32), -34.0) } else { Vector(0.0, 0.0) }

  <g
    class="ending dye-{exit.cloth.dye.name}"
    transform={shapes.moved_to(Trail.of_exit(exit, index).end() + @lift)}
  >
    if exit.call is none { <circle r="12"/> } else { <path d={shapes.burst(20.0)}/> }
    <text y="6">{index + 1}</text>
  </g>
}

pub view Stain(cloth: Print, points: List<Vector>, index: Int) {
  live phase = 2.0 * F64(index)

  <g class="dye-{cloth.dye.name}">
    <path
      class="bleed"
      d={shapes.brush_stroke(points, i => 17.0 + 6.0 * (i * 0.21 + @phase).sin())}
    />
    <path
      class="pigment"
      d={shapes.brush_stroke(points, i => 8.0 + 2.2 * (i * 0.37 + @phase).cos())}
    />
  </g>
}

view Splash(at: Vector) {
  <g transform={shapes.moved_to(at)}>
    <circle class="bleed" r="46"/>
    <circle class="pigment" r="28"/>
    for i in 0..11 {
      <circle class="pigment" transform="rotate({i * 137})" cx={36 + i * 7 % 24} r={2 + i % 4}/>
    }
  </g>
}

// These are drawn in a row below the stall's counter.
pub view Findings(stall: Stall, exits: List<Exit>) {
  live findings = exits.filter_map(exit => (exit.cloth, try exit.finding(stall)))

  for i, (print, finding) in @findings key i {
    <g transform="translate({27 * i - 27 * (@findings.size - 1) / 2} 53) scale(0.86)">
      <Note print={print} finding={finding}/>
    </g>
  }
}

pub view Note(print: Print, finding: Finding) {
  <g class="finding {finding.name}">
    <g class="tile"><Tile print={print}/></g>
    match finding {
      :silence => {
        <path class="strike-halo" d="M-13 13L13 -13"/>
        <path class="strike" d="M-13 13L13 -13"/>
      }
      :cry => {
        <circle class="alarm" cx="11" cy="-11" r="9"/>
        <path class="strike" d="M11 -16v5.5M11 -6v0"/>
      }
    }
  </g>
}
