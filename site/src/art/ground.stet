// The floor of the square: its earth, avenues, bunting and gates.
import ../rules/plan { Plan }
import ../rules/squares { Square }
import ../rules/vector { Vector }
import ./shapes

type Avenue { from: Vector, to: Vector, is_between_stalls: Bool }

fn avenues_of(layout: Plan) -> List<Avenue> {
  var avenues = List<Avenue>()
  for from, neighbors in layout.neighbors {
    for to in neighbors.filter(to => to > from) {
      is_between_stalls = layout.gap(from, to) is not none
      avenues.push(Avenue {
        from: layout.junctions[from],
        to: layout.junctions[to],
        is_between_stalls,
      })
    }
  }

  avenues
}

pub view Ground(square: Square) {
  live avenues = avenues_of(square.plan())
  live paving = @avenues.map(avenue => shapes.line([avenue.from, avenue.to])).join("")

  <g class="ground-{square.name}">
    <g filter="url(#wet)">
      <rect class="earth" x="14" y="230" width="1072" height="714" rx="46"/>
    </g>
    <g filter="url(#wet)">
      for i, corners in square.plan().blocks key i {
        <path
          class="block tint-{i % 3}"
          d={shapes.outline(corners.map(at => square.plan().junctions[at]))}
        />
      }
    </g>
    <g filter="url(#dry)">
      <path class="curb" d={@paving}/>
      <path class="paving" d={@paving}/>
    </g>
    <text class="inscription" x="550" y="936">{square.title}</text>
  </g>
}

// Bunting is strung wherever an avenue runs between two stalls, which is where she may cry out.
pub view Bunting(square: Square) {
  for i, avenue in avenues_of(square.plan()).filter(it => it.is_between_stalls) key i {
    middle = avenue.from.toward(avenue.to, 0.5)
    across = (avenue.to - avenue.from).across()
    upright = if across.x < 0.0 { across * -1.0 } else { across }
    <g class="bunting" transform="{shapes.moved_to(middle)} rotate({upright.degrees()})">
      <path class="string" d="M-30 -4Q0 2 30 -4"/>
      <path class="pennants" d="M-23 -3l4 10l5 -9ZM-5 -1l5 10l5 -10ZM14 -2l5 9l4 -10Z"/>
    </g>
  }
}

pub view Gates(square: Square) {
  for gate, name in square.plan().gates {
    <g class="gate" transform={shapes.moved_to(square.plan().junctions[gate])}>
      <g filter="url(#dry)">
        <path
          class="arch"
          d="M-38 22V-34l6 -14l6 10h12l14 -16l14 16h12l6 -10l6 14V22H23V-6A23 23 0 0 0 -23 -6V22Z"
        />
        <path class="frieze" d="M-31 14V-8A31 27 0 0 1 31 -8V14"/>
      </g>
      <text y="41">{name}</text>
    </g>
  }
}
