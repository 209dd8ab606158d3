// You, in your best robes.
import ../rules/prints { Print }
import ../rules/vector { Vector }
import ./cloth { CutFrom }
import ./shapes
import ./trail { Trail }

// In every square you haggle here, where you hide neither the queen nor a cry on the first avenue.
pub const haggling_place = Vector(550.0, 326.0)

pub view Walker(print: Print, course: Trail, paces: F64, is_moving: Bool) {
  live faces_left = course.at(paces + 2.0).x < course.at(paces - 2.0).x - 4.0
  live step_back = haggling_place - course.at(0.0)

  <g class="billows dye-{print.dye.name}" class.settled={not is_moving}>
    for layer in 0..5 {
      <path class="veil" d={billow(course, paces, F64(layer), 1.0)}/>
    }
    <CutFrom print={print}><path d={billow(course, paces, -1.0, 0.75)}/></CutFrom>
  </g>
  <Figure
    print={print}
    at={course.at(paces) + @step_back * max(0.0, 1.0 - paces / 7.0)}
    faces_left={@faces_left}
    sway={if is_moving { (paces * 0.55).sin() } else { 0.0 }}
  />
}

// One layer of the robes. It streams back along the trail, and a wave runs down it as it widens.
fn billow(course: Trail, paces: F64, layer: F64, fullness: F64) -> Text {
  spine = List.filled_by(25, i => {
    share = F64(i) / 24.0
    behind = paces - share * (17.0 + 2.0 * layer)
    sideways = (course.at(behind + 2.0) - course.at(behind - 2.0)).across()
    wave = (paces * 0.3 - share * 6.0 + layer * 1.3).sin() * (20.0 + 4.0 * layer)
    course.at(behind) + sideways * (wave * share) - Vector(0.0, 44.0 - 14.0 * share)
  })

  shapes.brush_stroke(spine, i => fullness * (3.0 + 22.0 * (i * i / 186.0).sin()))
}

pub view Figure(print: Print, at: Vector, faces_left: Bool = false, sway: F64 = 0.0) {
  <g class="figure dye-{print.dye.name}" transform={shapes.moved_to(at)}>
    <g transform="scale({if faces_left { -1 } else { 1 }} 1) translate(0 {6.0 - 4.0 * sway.abs()}) rotate({3.0 * sway})">
      <path class="limb" d="M{8.0 * sway} -8v7h6M{-8.0 * sway - 6.0} -8v7h6"/>
      <path class="limb" d="M14 -50L27 -57L{31.0 + 3.0 * sway} -73"/>
      <path
        class="robe"
        d="M-8 -58H9L24 -56Q27 -40 17 -33Q21 -18 {23.0 + 4.0 * sway} -7Q0 0 {-28.0 + 5.0 * sway} -7Q-18 -22 -19 -32Q-27 -50 -8 -58Z"
      />
      <path class="veil" d="M-14 -44Q-2 -20 {20.0 + 4.0 * sway} -8Q0 -1 {-27.0 + 5.0 * sway} -8Z"/>
      <CutFrom print={print}>
        <path d="M-15 -56L-2 -59Q6 -40 19 -26L15 -11Q-8 -28 -15 -56Z"/>
      </CutFrom>
      <circle class="skin" cx="1" cy="-66" r="9.5"/>
      <path class="features" d="M4 -68q2 2 4 0M6 -61.5l3 -1"/>
      <path
        class="headwrap"
        d="M-8 -62C-24 -68 -26 -84 -18 -91L-10 -87Q-2 -98 6 -90Q15 -84 9 -73Q-3 -74 -8 -62Z"
      />
      <path class="pleats" d="M-9 -70Q-17 -76 -17 -84M-4 -76Q-6 -84 -2 -89M2 -78Q6 -81 6 -84"/>
    </g>
  </g>
}
