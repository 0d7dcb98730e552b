// Everything above ground. It's drawn from the street's number and never from its layout, so no
// door or tree can hint at what's buried.
import ../rules/layout { street_length }
import ./plan

const house_width = 100
const tile_width = 39
const tile_height = 36
const house_hues = [4, 38, 165, 205, 265, 330, 95]
const tile_hues = [48, 160, 200, 28, 275, 48, 180]

// A number below `count` that looks random, but is always the same for the same arguments.
fn pick(seed: Int, index: Int, count: Int) -> Int {
  (seed * 131 + index + 7) * (index * 17 + 29) % 1013 % count
}

pub view Scenery(seed: Int) {
  <rect width={plan.width} height={plan.house_fronts} fill="#bfe9ff"/>
  for index in 0..plan.width / house_width {
    <g transform="translate({index * house_width} {plan.house_fronts})">
      if (index + seed) % 4 == 2 {
        <Garden/>
      } else {
        <House
          hue={house_hues[(index * 3 + seed) % house_hues.size]}
          height={68 + 7 * pick(seed, index, 4)}
          is_shop={pick(seed, index, 3) == 0}
        />
      }
    </g>
  }
  <Pavement seed={seed}/>
}

view House(hue: Int, height: Int, is_shop: Bool) {
  <rect x="2" y={-height} width="96" height={height} fill="hsl({hue} 85% 72%)"/>
  for x in [14, 42, 70] {
    <rect
      x={x}
      y={9 - height}
      width="16"
      height="19"
      rx="3"
      fill="#fffbe6"
      stroke="hsl({hue} 55% 48%)"
      stroke-width="2"
    />
  }
  <path d="M14 0v-22a9 9 0 0 1 18 0v22z" fill="hsl({hue + 150} 55% 42%)"/>
  <circle cx="28" cy="-13" r="1.5" fill="#ffe27a"/>
  <rect x="44" y="-27" width="42" height="18" rx="3" fill="#fffbe6"/>
  if is_shop {
    <rect y={-height - 6} width="100" height="8" rx="3" fill="hsl({hue} 55% 48%)"/>
    <path d="M40.5 -30h49" stroke="white" stroke-width="10"/>
    <path
      d="M40.5 -30h49"
      stroke="hsl({hue + 150} 65% 50%)"
      stroke-width="10"
      stroke-dasharray="7"
    />
  } else {
    <path d="M-1 {-height}l18 -19h66l18 19z" fill="hsl({hue} 50% 45%)"/>
    <path d="M46 -9h40" stroke="#39a85b" stroke-width="7" stroke-linecap="round"/>
    <path
      d="M48 -12h38"
      stroke="#ffe14d"
      stroke-width="5"
      stroke-linecap="round"
      stroke-dasharray="0 9"
    />
  }
}

view Garden() {
  <path d="M-2 0v-26q26 -14 52 -4t52 -2v32z" fill="#8fdc7c"/>
  <rect x="45" y="-52" width="10" height="52" fill="#9a6238"/>
  <circle cx="32" cy="-58" r="20" fill="#39a85b"/>
  <circle cx="68" cy="-58" r="20" fill="#39a85b"/>
  <circle cx="50" cy="-74" r="25" fill="#4fc46f"/>
  <path
    d="M30 -56h0M46 -82h0M58 -66h0M74 -54h0"
    stroke="#ffb0d0"
    stroke-width="8"
    stroke-linecap="round"
  />
  <path d="M5 -10h92" stroke="white" stroke-width="20" stroke-dasharray="6 6"/>
  <path d="M0 -12h100" stroke="white" stroke-width="3"/>
}

view Pavement(seed: Int) {
  for row in 0..(plan.curb - plan.house_fronts) / tile_height {
    for column in 0..plan.width / tile_width + 2 {
      hue = tile_hues[(seed + pick(seed, row * 41 + column, 3)) % tile_hues.size]
      <rect
        x={column * tile_width - row % 2 * tile_width / 2}
        y={plan.house_fronts + row * tile_height}
        width={tile_width}
        height={tile_height}
        fill="hsl({hue} 90% 84%)"
        stroke="#fffdf6"
        stroke-width="2"
      />
    }
  }
}

pub view Road() {
  <g transform="translate(0 {plan.curb})">
    <rect width={plan.width} height={plan.height - plan.curb} fill="#4a4670"/>
    <rect width={plan.width} height="9" fill="#e6e1f2"/>
    for meter in 0..=street_length by 5 {
      <path d="M{plan.x_of(meter)} 9v9" stroke="#ffd84d" stroke-width="2"/>
      if meter % 10 == 0 {
        <text x={plan.x_of(meter)} y="37" text-anchor="middle" font-size="15" fill="white">
          "{meter} m"
        </text>
      }
    }
    <Van/>
  </g>
}

view Van() {
  <g transform="translate(14 -22)">
    <path
      d="M8 0h82q8 0 13 7l14 20q13 3 13 14v17h-130v-50q0 -8 8 -8z"
      fill="white"
      stroke="#2b2350"
      stroke-width="2"
    />
    <path d="M86 8h8l13 19h-21z" fill="#8fd3ff"/>
    <rect x="1" y="38" width="128" height="9" fill="#ff8a1e"/>
    <rect x="70" y="-7" width="14" height="6" rx="3" fill="#ff8a1e"/>
    <text x="44" y="27" text-anchor="middle" font-size="14" font-weight="800" fill="#5b3fd6">
      "LOCATE"
    </text>
    for x in [28, 102] {
      <circle cx={x} cy="58" r="8" fill="#e6e1f2" stroke="#1c1738" stroke-width="7"/>
    }
  </g>
}
