// A slice across the street where the locator stands, which shows why one line is the loudest. It's
// drawn to scale in centimeters, with the surface at 0.
import ../rules/current { Section }
import ../rules/gauges { milliamps }
import ../rules/layout { Meter, pavement_width }
import ../rules/receiver { signal_at }
import ../rules/survey { Survey }

pub view Cutaway(survey: Survey, meter: Meter) {
  section = survey.sections[meter]
  followed = survey.followed[meter]

  <figure class="cutaway">
    <figcaption>"At {meter} m she's following the " <b>{followed.kind.label}</b></figcaption>
    <svg viewBox="0 -110 {pavement_width} 285" role="img" aria-label="A slice across the street">
      <rect y="-110" width={pavement_width} height="110" fill="#dff4ff"/>
      <rect width={pavement_width} height="175" fill="#5a3b2a"/>
      <polygon class="field" points="0,0 {field_points(section)} {pavement_width},0"/>
      <text x="12" y="-82" fill="#2b2350">"signal"</text>
      <text x="12" y="26" fill="#e8d5c4">"houses"</text>
      <text x={pavement_width - 12} y="26" fill="#e8d5c4" text-anchor="end">"curb"</text>
      <g transform="translate({followed.spot.across} 0)">
        <path class="plumb" d="M0 0V{followed.spot.depth}"/>
        <path class="receiver" d="M-4 -2l-2 -52h-9v-20h30v20h-9l-2 52z"/>
      </g>
      for conductor in section.reversed() {
        <circle
          class="kind-{conductor.kind.name}"
          class.followed={conductor.line == followed.line}
          cx={conductor.spot.across}
          cy={conductor.spot.depth}
          r="15"
        />
      }
    </svg>
    <ul>
      for conductor in section {
        <li class="kind-{conductor.kind.name}">
          "{conductor.kind.label} {milliamps(conductor.current)}"
        </li>
      }
    </ul>
  </figure>
}

fn field_points(section: Section) -> Text {
  var points = List<Text>()
  for across in 0..=pavement_width by 5 { points.push("{across},{-signal_at(section, across)}") }

  points.join(" ")
}
