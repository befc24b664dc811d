// Estimates of what colorblind readers see. These only help a designer to choose, and never clear a
// pair.
import colors
import ./shades { Shade }
import ./vision { Vision }

// From Machado, Oliveira and Fernandes (2009), at full severity. They apply to linear RGB.
const protan: [F64] = [
  0.152286, 1.052583, -0.204868, 0.114503, 0.786281, 0.099216, -0.003882, -0.048116, 1.051998,
]

const deutan: [F64] = [
  0.367322, 0.860646, -0.227968, 0.280085, 0.672501, 0.047413, -0.01182, 0.04294, 0.968881,
]

const tritan: [F64] = [
  1.255528, -0.076749, -0.178779, -0.078411, 0.930809, 0.147602, 0.004733, 0.691367, 0.3039,
]

// Each channel becomes the luminance.
const mono: [F64] = [0.2126, 0.7152, 0.0722, 0.2126, 0.7152, 0.0722, 0.2126, 0.7152, 0.0722]

pub fn as_seen(shade: Shade, kind: Vision) -> Shade {
  match kind {
    :typical | :unsure => shade
    :protan => transform(shade, protan)
    :deutan => transform(shade, deutan)
    :tritan => transform(shade, tritan)
    :mono => transform(shade, mono)
  }
}

fn transform(shade: Shade, matrix: [F64]) -> Shade {
  color = shades.to_color(shade)
  light =
    [color.red(), color.green(), color.blue()].map(it => colors.srgb_to_linear(F64(it) / 255.0))
  channels = List.filled_by(3, row => {
    mixed =
      matrix[row * 3] * light[0] + matrix[row * 3 + 1] * light[1] + matrix[row * 3 + 2] * light[2]
    u8((colors.linear_to_srgb(mixed.clamp(0.0, 1.0)) * 255.0).round().to_int_clamped(0, 255))
  })

  shades.of_color(colors.rgb(channels[0], channels[1], channels[2]))
}

// How different two shades look. It's 1 from black to white.
fn distance(first: Shade, second: Shade) -> F64 {
  (p, q) = (shades.to_color(first).to_oklab(), shades.to_color(second).to_oklab())
  (lightness, a, b) = (p.0 - q.0, p.1 - q.1, p.2 - q.2)
  (lightness * lightness + a * a + b * b).sqrt()
}

// The distance to the nearest neighbor, for the reader who sees them as closest.
fn separation(shade: Shade, neighbors: [Shade]) -> F64 {
  var least = 1.0
  for kind in [Vision.typical, Vision.deutan, Vision.protan, Vision.tritan] {
    seen = as_seen(shade, kind)
    for neighbor in neighbors { least = min(least, distance(seen, as_seen(neighbor, kind))) }
  }

  least
}

// About the least difference that anyone can see.
const noticeable = 0.02

// Up to four relatives of a shade that stand further from its neighbors, with the best first.
pub fn suggestions(shade: Shade, neighbors: [Shade]) -> List<Shade> {
  to_beat = separation(shade, neighbors) + noticeable
  var scored = relatives(shade).map(relative => (relative, separation(relative, neighbors)))
  scored.sort_with((a, b) => a.1 > b.1)
  var chosen = List<Shade>()
  for (relative, score) in scored {
    if chosen.size == 4 or score <= to_beat { break }
    if chosen.all(earlier => distance(earlier, relative) > 3.0 * noticeable) {
      chosen.push(relative)
    }
  }

  chosen
}

// Shades within about 20 degrees of the same hue, none too dark or too pale for a chart.
fn relatives(shade: Shade) -> List<Shade> {
  (_, a, b) = shades.to_color(shade).to_oklab()
  var found = List<Shade>()
  for percent in 35..=80 by 5 {
    for turn in [-0.35, 0.0, 0.35] {
      (cos, sin) = (turn.cos(), turn.sin())
      found.push(
        shades.of_color(colors.oklab(F64(percent) / 100.0, a * cos - b * sin, a * sin + b * cos))
      )
    }
  }

  found
}
