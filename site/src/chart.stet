// The record's chart, with its key.
import ./plot { Line }
import ./record { Change, Point, seconds_charted }

const row_height = 14

pub view Chart(points: [Point], changes: [Change]) {
  first_second = (points.first() else return).second
  labels = plot.labels(changes, first_second)
  top = 8 + row_height * (labels.map(label => label.row + 1).max() else 0)

  // It takes the focus so that Tab scrolls to it.
  <figure class="chart" tabindex="0" aria-label="The last five minutes">
    <svg
      viewBox="-38 {-top} {seconds_charted + 54} {top + 120}"
      role="img"
      aria-label="Hunger, and the share of dyed beetles at the rim, by pond time"
    >
      <rect width={seconds_charted} height="100"/>
      for percent in [0, 50, 100] {
        <line class="rule" x2={seconds_charted} y1={100 - percent} y2={100 - percent}/>
        <text x="-4" y={104 - percent} text-anchor="end">"{percent}%"</text>
      }
      for (minute, x) in plot.minutes(first_second) key minute {
        <line class="rule" x1={x} x2={x} y2="104"/>
        <text class="minute" x={x} y="117" text-anchor="middle">"{minute}:00"</text>
      }
      for k, label in labels key k {
        <line class="change" x1={label.x} x2={label.x} y1={-2 - row_height * label.row} y2="100"/>
      }
      for line in Line.all {
        <path class="line-{line.name}" d={line.path(points)}/>
      }
      for k, label in labels key k {
        <text class="change" x={label.center} y={-5 - row_height * label.row} text-anchor="middle">
          {label.text}
        </text>
      }
    </svg>
    <figcaption>
      for line in Line.all { <span class="line-{line.name}">{line.label}</span> }
    </figcaption>
  </figure>
}
