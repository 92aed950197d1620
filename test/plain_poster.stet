// A model of the whole command, written from README.md and NOTES.md. It shares no code with the
// program, so a deliberate change to the look of a poster has to be made here too.
import colors { Color }
import parallel
import vectors { Vec2, Vec3, vec2, vec3 }
import ./tiling { Landing, Tiling }

pub data Shard { color: Color, points: List<Vec3<F64>> }

// What the command line asks for, with its defaults. With no shards, it's a checkerboard.
pub data Request {
  tiling: Tiling,
  shards: List<Shard>?,
  even: Color = colors.rgb(245, 205, 130),
  odd: Color = colors.rgb(10, 50, 125),
  width: Int = 1000,
  height: Int = 1000,
  smooth: Int = 3,
  limit: Int = 1000,
  border: Color = colors.rgb(20, 18, 26),
  line_color: Color? = none,
  mirror_width: F64 = 0.06,
  spotlight: Bool = false,
  center: Vec3<F64>? = none,
  turn: F64 = 0.0,
  zoom: F64 = 1.0,
}

pub data Drawing { file: List<u8>, over_limit: Int }

const jewels_file: [u8] = embed "../shards/jewels.txt"

pub fn jewels() -> List<Shard> { read_shards(jewels_file.utf8_lossy()) }

pub fn read_shards(text: Str) -> List<Shard> {
  var shards = List<Shard>()
  for line in text.split_in(ascii_set("\r\n")) {
    (name, some(words)) = line.cut_text("//").0.cut(':') else continue
    points = words.words().map(word => {
      numbers = word.split(',').map(part => part.to_float() else panic("not a number"))
      vec3(numbers[0], numbers[1], numbers[2])
    })

    shards.push(Shard { color: colors.parse(name.trim()) else panic("not a color"), points })
  }

  shards
}

fn turns_left(a: Vec3<F64>, b: Vec3<F64>, c: Vec3<F64>) -> Bool { a.cross(b).dot(c) > 0.0 }

// A shard covers what's in an odd number of the triangles that fan out from its first point.
fn Shard.covers(self, point: Vec3<F64>) -> Bool {
  var triangles = 0
  for i in 2..@points.size {
    (a, b, c) = (@points[0], @points[i - 1], @points[i])
    way = turns_left(a, b, point)
    if turns_left(b, c, point) == way and turns_left(c, a, point) == way { triangles += 1 }
  }

  triangles % 2 == 1
}

fn Request.color(self, landing: Landing) -> Color {
  if @line_color is some(line_color) {
    Vec3 { x, y, z } = landing.distances.map(distance => @tiling.straighten(distance))
    if min(x, min(y, z)) < @mirror_width * @tiling.inradius() { return line_color }
  }

  shards = @shards else return [@even, @odd][landing.mirrors_crossed % 2]
  var color = colors.rgb(250, 243, 224)
  for shard in shards {
    if shard.covers(landing.distances) { color = shard.color }
  }

  color
}

fn light_of(color: Color) -> Vec3<F64> {
  channels = vec3(F64(color.red()), F64(color.green()), F64(color.blue()))
  channels.map(channel => colors.srgb_to_linear(channel / 255.0))
}

// Where a point of the globe is on the chart. Corner P leans 0.6 radians from the viewer, in a
// direction 0.25 radians to the left of straight up.
fn chart_of_globe(seen: Vec3<F64>) -> Vec2<F64> {
  across = Vec3.of(tiling.direction(0.25), 0.0)
  lean = tiling.direction(0.6)
  pole = Vec3.of(across.xy().perpendicular().scale(lean.y), lean.x)
  vec2(seen.dot(across), seen.dot(pole.cross(across))).scale(1.0 / (1.0 + seen.dot(pole)))
}

// The light at a position on the page, whose nearer edges are 1 from its center. It's none over
// the limit.
fn Request.light_at(self, page: Vec2<F64>) -> Vec3<F64>? {
  unzoomed = page.scale(1.0 / @zoom)
  unturned = unzoomed.rotate(tiling.direction(-@turn.to_radians()))
  var on_chart = unturned.scale(1.0 / 0.96), brightness = 1.0
  if @tiling.curvature == 0.0 {
    on_chart = unturned.scale(F64(196).sqrt() / 2.0)
  } else if @tiling.curvature < 0.0 {
    if on_chart.length() >= 1.0 { return light_of(@border) }
  } else {
    if on_chart.length() > 1.0 { return light_of(@border) }
    seen = Vec3.of(on_chart, (1.0 - on_chart.length_squared()).sqrt())
    lit = Vec3.of(unzoomed.scale(1.0 / 0.96), seen.z)
    brightness = 0.22 + 0.78 * max(lit.dot(vec3(-0.36, 0.48, 0.8)), 0.0).powi(2)
    on_chart = if @center is none {
      chart_of_globe(seen)
    } else {
      on_chart.scale(1.0 / (1.0 + seen.z))
    }
  }

  if @center is some(center) {
    on_chart = @tiling.slide(on_chart, @tiling.point_with(center))
  }

  landing = try @tiling.land(on_chart, @limit)
  if @spotlight and landing.mirrors_crossed > 0 { brightness /= 4.0 }
  light_of(@color(landing)).scale(brightness)
}

fn Request.pixel(self, column: Int, row: Int) -> Color? {
  samples = @smooth * @smooth
  var total = vec3(0.0, 0.0, 0.0)
  for n in 0..samples {
    // The program moves its samples by these slivers of a pixel, to keep them off the mirrors.
    x = F64(column) + (F64(n % @smooth) + 0.5) / F64(@smooth) + 1.3e-5
    y = F64(row) + (F64(n / @smooth) + 0.5) / F64(@smooth) - 0.7e-5
    page = vec2(2.0 * x - F64(@width), F64(@height) - 2.0 * y)
    total = total + try @light_at(page.scale(1.0 / F64(min(@width, @height))))
  }

  colors.rgb(byte_of(total.x, samples), byte_of(total.y, samples), byte_of(total.z, samples))
}

fn byte_of(total_light: F64, samples: Int) -> u8 {
  level = colors.linear_to_srgb(total_light / F64(samples)) * 255.0
  u8(level.round().to_int() else panic("not a number"))
}

// The request with `--zoom fit` added.
pub fn Request.fitted(self) -> Request {
  center = @center else vec3(1.0, 1.0, 1.0)
  back = @tiling.point_with(center).scale(-1.0)
  on_page = @tiling.corners.map(corner => {
    on_chart = @tiling.slide(corner, back)
    if @tiling.curvature == 0.0 { return on_chart.length() / 7.0 }
    0.96
      * if @tiling.curvature < 0.0 {
        on_chart.length()
      } else {
        @tiling.lift(on_chart).xy().length()
      }
  })

  Request { ..self, center, zoom: 0.96 / max(on_page[0], max(on_page[1], on_page[2])) }
}

pub fn Request.draw(self) -> Drawing {
  pixels = parallel.filled_by(@width * @height, n => @pixel(n % @width, n / @width))
  var file = "P6\n{@width} {@height}\n255\n".into_bytes()
  for pixel in pixels {
    color = pixel else @border
    file.extend([color.red(), color.green(), color.blue()])
  }

  Drawing { file, over_limit: pixels.count(pixel => pixel is none) }
}
