// The queen at her table, dressed in her finest print. Her feet are at the origin.
import ../rules/prints { Print }
import ./cloth { CutFrom }

pub type Mood = serene | wary | crying | saluting

pub view Pavilion(cloths: List<Print>) {
  <g filter="url(#dry)">
    <path class="rug" d="M-150 -22H150L172 6H-172Z"/>
  </g>
  <path class="curtain" d="M-112 -176H112L122 -20H-122Z"/>
  <path class="folds" d="M-90 -170l-6 146M-66 -170l-4 146M90 -170l6 146M66 -170l4 146"/>
  <path class="poles" d="M-118 -14V-180M118 -14V-180"/>
  <path
    class="gold"
    d="M-138 -184v9q12 14 23 0q12 14 23 0q12 14 23 0q12 14 23 0q12 14 23 0q12 14 23 0q12 14 23 0q12 14 23 0q12 14 23 0q12 14 23 0q12 14 23 0q12 14 23 0v-9Z"
  />
  <CutFrom print={cloths[0]}>
    <path d="M0 -236C30 -214 116 -226 138 -184H-138C-116 -226 -30 -214 0 -236Z"/>
  </CutFrom>
  <path class="gold" d="M-9 -231l-4 -15l8 6l5 -10l5 10l8 -6l-4 15Z"/>
  for side in [-1, 1] {
    for layer in 0..4 {
      print = cloths[(layer + 2 + side) % cloths.size]
      <CutFrom print={print}>
        <rect
          x={side * (118 + layer % 2 * 5) - 34}
          y={-28 - layer * 17}
          width="68"
          height="17"
          rx="7"
        />
      </CutFrom>
    }
  }
}

pub view Queen(finest: Print, mood: Mood) {
  <g class="queen {mood.name}">
    <Arm side={-1} finest={finest}/>
    <Arm side={1} finest={finest}/>
    <CutFrom print={finest}>
      <path d="M-16 -104Q-46 -102 -48 -76C-50 -50 -70 -34 -66 -8Q0 4 66 -8C70 -34 50 -50 48 -76Q46 -102 16 -104Z"/>
    </CutFrom>
    <path class="gold" d="M24 -103L42 -96C34 -56 -14 -24 -62 -12L-64 -30C-20 -42 16 -68 24 -103Z"/>
    <path class="skin" d="M-8 -116V-105L-20 -103Q0 -74 20 -103L8 -105V-116Z"/>
    <path class="beads" d="M-13 -103Q0 -88 13 -103M-21 -101Q0 -72 21 -101"/>
    <g transform="translate(0 -128)"><Head mood={mood}/></g>
  </g>
}

// An arm points straight out from its shoulder, and the style sheet turns it to suit her mood.
view Arm(side: Int, finest: Print) {
  <g transform="scale({side} 1) translate(34 -90)">
    <g class="arm" class.fanning={side == 1}>
      <path class="forearm" d="M20 2L40 3L58 -20"/>
      <path class="bangles" d="M46 -14l8 6M49 -18l8 6"/>
      <CutFrom print={finest}>
        <path d="M-4 -12L34 -11Q42 10 30 28L-4 16Z"/>
      </CutFrom>
      if side == 1 {
        <g transform="translate(60 -24)">
          <g class="fan">
            <path class="gold" d="M0 0L-20 -32Q8 -50 32 -22Z"/>
            <path class="pleats" d="M0 0L-8 -37M0 0L7 -38M0 0L21 -32"/>
          </g>
        </g>
      }
      <ellipse class="skin" cx="60" cy="-24" rx="6.5" ry="8"/>
    </g>
  </g>
}

view Head(mood: Mood) {
  <g class="head">
    <path
      class="gold"
      d="M-19 -6C-40 -12 -52 -30 -46 -44L-34 -42Q-32 -58 -18 -60L-10 -53Q2 -68 16 -61L19 -53Q36 -62 44 -50L39 -40L54 -34C48 -18 36 -12 19 -6Z"
    />
    <path class="pleats" d="M-16 -18L-34 -42M-6 -24L-10 -53M6 -24L19 -53M16 -18L39 -40"/>
    <circle class="earring" cx="-22" cy="11" r="6"/>
    <circle class="earring" cx="22" cy="11" r="6"/>
    <ellipse class="skin" rx="20" ry="22"/>
    <path class="gold" d="M-22 -4Q-26 -30 0 -31Q26 -30 22 -4Q12 -17 0 -18Q-12 -17 -22 -4Z"/>
    <path class="features" d={brows(mood)}/>
    <path class="nose" d="M-3 7q3 2 6 0"/>
    match mood {
      :serene => <path class="features" d="M-13 -1q5 4 9 0M4 -1q5 4 9 0"/>
      :saluting => <path class="features" d="M-13 0q5 -5 9 0M4 0q5 -5 9 0"/>
      :wary | :crying => {
        <path class="eyes" d="M-13 -1q4.5 -5 9 0q-4.5 3 -9 0ZM4 -1q4.5 -5 9 0q-4.5 3 -9 0Z"/>
        <path class="pupils" d="M-8.5 -1.3h0M8.5 -1.3h0"/>
      }
    }
    <path class="mouth" d={mouth(mood)}/>
  </g>
}

table brows(mood: Mood) -> Str {
  :serene or :saluting => "M-14 -7q5 -4 10 -1M4 -8q5 -3 10 1"
  :wary                => "M-14 -7l10 1M4 -9q5 -5 10 0"
  :crying              => "M-14 -6q6 -1 10 -5M4 -11q4 4 10 5"
}

table mouth(mood: Mood) -> Str {
  :serene   => "M-6 13Q1 14 7 11Q2 18 -6 13Z"
  :wary     => "M-5 14Q0 12 5 14Q0 16 -5 14Z"
  :crying   => "M-5 16C-5 9 5 9 5 16C5 20 -5 20 -5 16Z"
  :saluting => "M-8 11Q0 14 8 11Q0 22 -8 11Z"
}
