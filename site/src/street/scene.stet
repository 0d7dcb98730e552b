// The street, with the locator and her paint.
import ../rules/layout { street_length }
import ../rules/survey { Survey }
import ../rules/sweep { Place, across_of }
import ../rules/walk { Sight }
import ./plan { x_of, y_of }
import ./scenery { Road, Scenery }
import ./underground { Underground }

pub view Scene(sight: Sight, answer: Survey?, seed: Int) {
  <svg
    id="street"
    class="scene"
    style.--progress={F64(sight.position) / F64(street_length)}
    viewBox="0 0 {plan.width} {plan.height}"
    role="img"
    aria-label="The street, painted as far as {sight.position} m"
  >
    <Scenery seed={seed}/>
    if answer is some(opened) { <Underground survey={opened}/> }
    <Road/>
    <Transmitter y={y_of(sight.readings[0].across)}/>
    // The last is drawn first, so that no pole hides its neighbor's number.
    for index, meter in sight.flags.reversed() key meter {
      <Flag number={sight.flags.size - index} meter={meter}/>
    }
    for meter, reading in sight.readings key meter {
      <circle class="paint" cx={x_of(meter)} cy={y_of(reading.across)} r="4.6"/>
    }
    <g class="locator" style.translate="{x_of(sight.position)}px {y_of(sight.latest().across)}px">
      <Locator is_striding={sight.position % 2 == 1}/>
    </g>
    for taken in sight.sweeps {
      if taken.peg is some(place) { <Peg meter={taken.meter} place={place}/> }
    }
  </svg>
}

// A stake with a blue top, whose point is on the place that she pegged.
view Peg(meter: Int, place: Place) {
  <g
    class="peg"
    transform="translate({x_of(meter)} {y_of(across_of(place))})"
    stroke-width="1.5"
    stroke-linejoin="round"
  >
    <path d="M0 0l-4 -8v-10h8v10z" fill="#f3c98b" stroke="#2b2350"/>
    <rect x="-6" y="-29" width="12" height="12" rx="2" fill="var(--peg)" stroke="white"/>
  </g>
}

// A flag stands on the curb, so that it has a place even when rewinding has taken back its paint.
// The poles are of two heights, so that neighbors don't hide each other.
view Flag(number: Int, meter: Int) {
  top = if number % 2 == 1 { -38 } else { -60 }

  <g class="flag" transform="translate({x_of(meter)} {plan.curb})">
    <path class="chalk" d="M0 0V{plan.house_fronts - plan.curb}"/>
    <g class="pennant">
      <path d="M0 {top}h28l-5 10l5 10h-28z" fill="var(--flag)" stroke="white" stroke-width="1.5"/>
      <rect x="-1.5" y={top - 2} width="3" height={8 - top} rx="1.5" fill="white" stroke="#2b2350"/>
      <text x="12" y={top + 15}>"{number}"</text>
    </g>
  </g>
}

view Transmitter(y: Int) {
  <g transform="translate({x_of(0)} {y})" stroke="#2b2350" stroke-width="2" fill="none">
    <path d="M-62 0q18 22 34 10t28 -10" stroke="#e5173f" stroke-width="3"/>
    <path d="M-96 -16v-7h22v7"/>
    <rect x="-108" y="-16" width="46" height="32" rx="6" fill="#ffd84d"/>
    <path d="M-100 0q5 -16 10 0t10 0t10 0" stroke-linecap="round"/>
  </g>
}

// The tip of her receiver is at the origin.
view Locator(is_striding: Bool) {
  <g stroke="#2b2350" stroke-width="1.5" stroke-linecap="round" stroke-linejoin="round">
    <ellipse cx="-19" cy="-6" rx="16" ry="4" fill="#2b235030" stroke="none"/>
    <path
      d={if is_striding { "M-22 -28l-7 20M-17 -28l6 20" } else { "M-23 -28v20M-16 -28v20" }}
      stroke-width="6"
    />
    <path d="M-27 -62q-9 2 -8 13" stroke="#5a3218" stroke-width="5" fill="none"/>
    <rect x="-29" y="-51" width="19" height="26" rx="6" fill="#ff8a1e"/>
    <path d="M-26 -33h13" stroke="#fffbe6" stroke-width="4"/>
    <circle cx="-19" cy="-59" r="8.5" fill="#d99a6c"/>
    <path d="M-14.5 -58h0" stroke-width="2.5"/>
    <path d="M-29 -62a10 10 0 0 1 20 0h4z" fill="white"/>
    <path d="M-18 -45l7 7h9" stroke="#5b3fd6" stroke-width="5" fill="none"/>
    <path d="M-3 -36h6l-1 29h-4z" fill="#ffd84d"/>
    <rect x="-6" y="-45" width="14" height="10" rx="3" fill="#ffd84d"/>
  </g>
}
