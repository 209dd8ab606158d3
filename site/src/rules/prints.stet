// A wax print is one motif on one color.
import json { Json }

pub type Dye = indigo | scarlet | gold | emerald | violet | turquoise | pink
pub type Motif = swallows | suns | fans | fish | cowries | keys | ripples

pub data Print { dye: Dye, motif: Motif }
pub Print is Json

pub fn Print.name(self) -> Text { "{@dye.name} {@motif.name}" }

pub fn Print.resembles(self, other: Print) -> Bool { @dye == other.dye or @motif == other.motif }
