// Prints an animated SVG of dried mud, crazed glaze, a broken window and one that's shot twice.
// Each shard takes its color at the moment it comes free. An argument chooses the random numbers.

import math { tau }
import random
import vectors { vec2 }

import cracks { Blow, Crack, Edge, Impact, Outline, Pattern, Point, Scatter, Shard, Split }

// How long each picture takes to crack.
const seconds = 4.0

data Palette { hue: Int, saturation: Int, ground: Text, line: Text }

fn circle(center: Point, radius: F64) -> List<Point> {
  List.filled_by(
    72,
    i => center + vec2((tau * F64(i) / 72.0).cos(), (tau * F64(i) / 72.0).sin()) * radius,
  )
}

fn polygon(corners: [(Int, Int)]) -> List<Point> { corners.map(((x, y)) => vec2(F64(x), F64(y))) }

fn pair(point: Point) -> Text { "{point.x.to_fixed(2)} {point.y.to_fixed(2)}" }

fn ring_path(edges: [Edge]) -> Text { "M{edges.map(edge => pair(edge.from)).join("L")}Z" }

fn draw_shard(shard: Shard, order: Int, pace: F64, palette: Palette) -> Text {
  path = ring_path(shard.outline) + shard.holes.map(hole => ring_path(hole)).join("")
  color = "hsl({palette.hue + order * 7 % 12},{palette.saturation}%,{62 + order * 11 % 20}%)"
  begin = (shard.freed_at * pace).to_fixed(3)
  """
    <path d="{path}" fill="{palette.ground}"><animate attributeName="fill" from="{palette.ground}" to="{color}" begin="{begin}s" dur="0.4s" fill="freeze"/></path>
    """
}

fn draw_crack(crack: Crack, pace: F64, palette: Palette) -> Text {
  width = if crack.kind == :primary { 1.5 } else { 0.8 }
  begin = (crack.starts * pace).to_fixed(3)
  duration = max((crack.stops - crack.starts) * pace, 0.001).to_fixed(3)
  (start, whole) =
    ("M{pair(crack.from)}L{pair(crack.from)}", "M{pair(crack.from)}L{pair(crack.to)}")
  """
    <path d="{start}" stroke="{palette.line}" stroke-width="{width}"><animate attributeName="d" from="{start}" to="{whole}" begin="{begin}s" dur="{duration}s" fill="freeze"/></path>
    """
}

fn draw(pattern: Pattern, left: Int, palette: Palette) -> Text {
  pace = seconds / pattern.duration
  var lines: List<Text> = ["<g transform=\"translate({left} 20)\">"]
  for order, shard in pattern.shards { lines.push(draw_shard(shard, order, pace, palette)) }
  for crack in pattern.cracks { lines.push(draw_crack(crack, pace, palette)) }
  lines.push("</g>")
  lines.join("\n")
}

fn picture(seed: Int) -> Text {
  var rng = random.new(seed)

  puddle = Outline(polygon([
    (30, 60),
    (150, 0),
    (340, 20),
    (400, 150),
    (310, 230),
    (380, 350),
    (220, 400),
    (40, 360),
    (0, 200),
  ]))
  mud = cracks.grow(puddle, :split(Split { pieces: 90 }), edit rng)

  middle = vec2(200.0, 200.0)
  dish = Outline(circle(middle, 200.0), [circle(middle, 50.0)])
  glaze = cracks.grow(dish, :scatter(Scatter { starts: 40 }), edit rng)

  pane = Outline(polygon([(0, 0), (400, 0), (400, 400), (0, 400)]))
  window = cracks.grow(pane, :impact(Impact { at: vec2(160.0, 170.0) }), edit rng)

  shots = [
    Blow { style: :impact(Impact { at: vec2(110.0, 120.0), rays: 9, rings: 3 }) },
    Blow { style: :impact(Impact { at: vec2(290.0, 280.0) }), time: 200.0 },
  ]

  twice = cracks.grow_blows(pane, shots, edit rng)

  """
    <svg xmlns="http://www.w3.org/2000/svg" viewBox="0 0 1700 440">
    <rect width="1700" height="440" fill="#1d2026"/>
    {draw(mud, 20, Palette { hue: 24, saturation: 38, ground: "#7a5b40", line: "#2e1e12" })}
    {draw(glaze, 440, Palette { hue: 140, saturation: 24, ground: "#9dbfae", line: "#34483f" })}
    {draw(window, 860, Palette { hue: 196, saturation: 55, ground: "#5f93b0", line: "#ffffff" })}
    {draw(twice, 1280, Palette { hue: 250, saturation: 40, ground: "#7f7bb0", line: "#ffffff" })}
    </svg>
    """
}

fn main() -> u8 {
  given = match Env.args() {
    [] => some(1)
    [argument] => argument.to_int()
    else => none
  }

  seed = given else {
    Log.line("give one whole number as the seed, or nothing")
    return 2
  }

  Console.print(picture(seed))
  0
}
