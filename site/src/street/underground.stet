// The real routes, which a roll of pavement uncovers from left to right.
import ../rules/layout { Line, street_length }
import ../rules/survey { Survey }
import ./labels { anchor_for }
import ./plan { x_of, y_of }

const trench_height = plan.curb - plan.house_fronts

pub view Underground(survey: Survey) {
  <g class="underground">
    <Soil/>
    for trap in survey.traps() {
      <rect
        class="wrong-stretch"
        x={x_of(trap.from)}
        y={plan.house_fronts}
        width={x_of(trap.to) - x_of(trap.from)}
        height={trench_height}
      />
    }
    for index, line in survey.lines.sorted_by(line => -mean_depth(line)) key index {
      <Route line={line}/>
    }
    for index, line in survey.lines key index {
      <Joint line={line}/>
      if anchor_for(survey, index) is some(anchor) {
        <text
          class="line-name kind-{line.kind.name}"
          x={x_of(anchor.meter)}
          y={y_of(anchor.across) + 5}
        >
          {line.kind.label}
        </text>
      }
    }
  </g>
  <Roll/>
}

fn mean_depth(line: Line) -> Int {
  line.route.sum(point => point.spot.depth) / max(line.route.size, 1)
}

fn points_of(line: Line) -> Text {
  var points = List<Text>()
  for meter in 0..=street_length {
    if line.spot_at(meter) is some(spot) { points.push("{x_of(meter)},{y_of(spot.across)}") }
  }

  points.join(" ")
}

view Route(line: Line) {
  points = points_of(line)

  <g class="route kind-{line.kind.name}">
    <polyline class="casing" points={points}/>
    <polyline class="core" points={points}/>
  </g>
}

view Joint(line: Line) {
  if line.link is :joined(meter, _) and line.spot_at(meter) is some(spot) {
    <rect
      class="joint"
      x={x_of(meter) - 10}
      y={y_of(spot.across) - 15}
      width="20"
      height="30"
      rx="5"
    />
  }
}

view Soil() {
  <rect y={plan.house_fronts} width={plan.width} height={trench_height} fill="#5a3b2a"/>
  for stone in 0..70 {
    <ellipse
      cx={stone * 389 % plan.width}
      cy={plan.house_fronts + 8 + stone * stone * 37 % (trench_height - 17)}
      rx={3 + stone % 4}
      ry={2 + stone % 3}
      fill="#ffffff12"
    />
  }
  <rect y={plan.house_fronts} width={plan.width} height="7" fill="#00000040"/>
}

view Roll() {
  <linearGradient id="roll-shading">
    <stop offset="0" stop-color="#c9a15c"/>
    <stop offset="0.3" stop-color="#fff3c2"/>
    <stop offset="0.65" stop-color="#b2fbe3"/>
    <stop offset="1" stop-color="#5f93b5"/>
  </linearGradient>
  <g class="roll">
    <rect x="-44" y={plan.house_fronts} width="84" height={trench_height} fill="#00000030"/>
    <rect
      x="-28"
      y={plan.house_fronts - 16}
      width="56"
      height={trench_height + 10}
      rx="14"
      fill="url(#roll-shading)"
    />
    <g transform="translate(0 {plan.curb - 18})" stroke="#8a6a45" stroke-width="2.5">
      <circle r="27" fill="#fff3c2"/>
      <path
        class="spiral"
        d="M0 0a4 4 0 0 1 8 0a9 9 0 0 1 -18 0a14 14 0 0 1 28 0a19 19 0 0 1 -38 0a23 23 0 0 1 46 0"
        fill="none"
      />
    </g>
  </g>
}
