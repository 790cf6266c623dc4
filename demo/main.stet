// Prints an SVG picture of the same delivery times at three widths: one where the dots fit, one
// where they shrink, and one where some are left over. Three deliveries are labeled, and their
// priority keeps them in view.
import markup
import random
import swarm { Layout, Observation, Options, Swarm }

const colors = ["#2a7ab0", "#d9652b", "#3a9463"]
const margin = 40.0
const options = Options { categories: ["Drone", "Bike", "Van"], gap: 16.0 }

// Without a priority, each of these would be withheld from the narrowest plot.
const featured: List<(Text, Text, F64)> = [
  ("Cake", "Bike", 22.5),
  ("Yours", "Bike", 26.0),
  ("Sofa", "Van", 35.0),
]

// The package knows nothing of minutes, so positions are turned into pixels before the layout.
fn y_of(minutes: F64) -> F64 { 500.0 - 7.0 * minutes }

fn deliveries() -> List<Observation> {
  var rng = random.new(7), observations = List<Observation>()
  for (category, count, usual) in [("Drone", 35, 14.0), ("Bike", 260, 24.0), ("Van", 130, 33.0)] {
    for _ in 0..count {
      // One van in three is held up in traffic, and a larger dot is a heavier parcel.
      delay = if category == "Van" and rng.chance(0.33) { 17.0 } else { 0.0 }
      minutes = usual + 0.6 * usual.sqrt() * rng.normal() + delay
      radius = if category == "Van" { 2.5 + 4.0 * rng.float().powi(2) } else { 4.0 }
      observations.push(Observation { position: y_of(minutes), radius, category })
    }
  }

  labeled = featured.map(((_, category, minutes)) => Observation {
    position: y_of(minutes),
    radius: 4.0,
    category,
    priority: 1.0,
  })

  labeled + observations
}

fn px(length: F64) -> F64 { length.round_to(2) }

fn draw_swarm(group: Swarm, color: Str) -> List<Html> {
  corners = group.outline.map(point => "{px(point.across)},{px(point.position)}").join(" ")
  var parts: List<Html> = [
    "<polygon points='{corners}' fill='{color}' fill-opacity='0.18'/>",
    "<text x='{px(group.band.middle())}' y='480'>{group.category}</text>",
  ]

  for dot in group.dots {
    fill = if dot.observation < featured.size { "black" } else { color }
    parts.push(
      "<circle cx='{px(dot.across)}' cy='{px(dot.position)}' r='{px(dot.radius)}' fill='{fill}'/>"
    )
  }

  // The featured deliveries are the first observations. Their labels go over the other dots.
  for dot in group.dots {
    (label, _, _) = featured.get(dot.observation) else break
    (x, y) = (px(dot.across), px(dot.position - dot.radius - 3.0))
    parts.push(
      "<text x='{x}' y='{y}' font-size='10' stroke='white' stroke-width='3' paint-order='stroke'>{label}</text>"
    )
  }

  for marker in group.markers {
    (x, y) = (px(marker.across), px(marker.position))
    parts.push("<circle cx='{x}' cy='{y}' r='{px(marker.radius)}' fill='#333'/>")
    parts.push(
      "<text x='{x}' y='{px(y + 3.0)}' font-size='9' fill='white'>+{marker.count()}</text>"
    )
  }

  parts
}

fn draw_plot(layout: Layout, left: F64, width: F64) -> Html {
  var parts = List<Html>()
  for minutes in 10..=60 by 10 {
    y = y_of(F64(minutes))
    parts.push("<line x1='0' y1='{y}' x2='{width}' y2='{y}' stroke='#ddd'/>")
    parts.push("<text x='-14' y='{y + 4.0}' fill='#777'>{minutes}</text>")
  }

  for at, group in layout.swarms { parts.append(draw_swarm(group, colors[at])) }

  title = "{width} px, dots at {(100.0 * layout.scale).round()}%"
  "<g transform='translate({left},0)'><text x='{width / 2.0}' y='30'>{title}</text>{parts}</g>"
}

fn main() {
  observations = deliveries()
  var plots = List<Html>(), left = margin
  for width in [640.0, 330.0, 170.0] {
    layout = swarm.lay_out(observations, width, options)
    plots.push(draw_plot(layout, left, width))
    left += width + margin
  }

  picture: Html = """
    <svg xmlns="http://www.w3.org/2000/svg" width="{left}" height="500" font-family="sans-serif" font-size="12" text-anchor="middle">
    <rect width="{left}" height="500" fill="white"/>{plots}
    </svg>
    """
  Console.print(picture.text())
}
