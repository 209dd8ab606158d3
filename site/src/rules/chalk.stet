// The player's own notes of where the telling bolts aren't, which may be wrong.
import json { Json }
import ./deduction { TellingBolt, twin }
import ./plan { Stall }

pub data Cross { bolt: TellingBolt, stall: Stall }
pub Cross is Json

pub type Chalk { pub readonly crosses: List<Cross> }

pub fn Chalk.new(crosses: List<Cross>) -> Chalk { Chalk { crosses } }

pub fn Chalk.has(self, bolt: TellingBolt, stall: Stall) -> Bool {
  @crosses.has(Cross { bolt, stall })
}

pub fn Chalk.toggle(edit self, bolt: TellingBolt, stall: Stall) {
  claim @has(bolt, stall) != old @has(bolt, stall)
  claim every other: Cross {
    if other.bolt != bolt or other.stall != stall {
      @crosses.has(other) == (old @crosses).has(other)
    }
  }

  cross = Cross { bolt, stall }
  if @crosses.has(cross) { @crosses.retain(other => other != cross) } else { @crosses.push(cross) }
}

// Crosses the twin out at just these stalls.
pub fn Chalk.redraw_twin(edit self, stalls: [Stall]) {
  claim every stall: Stall { @has(twin, stall) == stalls.has(stall) }
  claim every other: Cross {
    if other.bolt != twin { @crosses.has(other) == (old @crosses).has(other) }
  }

  @crosses.retain(cross => cross.bolt != twin)
  @crosses += stalls.map(stall => Cross { bolt: twin, stall })
}
