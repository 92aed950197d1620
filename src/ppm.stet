// Writes a poster as a binary PPM, and counts its pixels that exceed the limit.
import colors { Color }
import parallel
import ./poster { Pixel, Poster }

// A run of the picture's pixels, and how many of them exceeded the limit.
data Band { bytes: List<u8>, over_limit: Int }

spec fn shows(bytes: [u8], index: Int, pixel: Pixel, border: Color) -> Bool {
  color = if pixel is :painted(painted) { painted } else { border }
  bytes[3 * index] == color.red()
    and bytes[3 * index + 1] == color.green()
    and bytes[3 * index + 2] == color.blue()
}

fn encode(pixels: [Pixel], border: Color) -> Band {
  claim result.bytes.size == 3 * pixels.size
  claim result.over_limit == pixels.count(pixel => pixel is :over_limit)
  claim every i in 0..pixels.size { shows(result.bytes, i, pixels[i], border) }

  var bytes = List<u8>()
  for pixel in pixels {
    color = match pixel {
      :painted(painted) => painted
      :over_limit => border
    }

    bytes.push(color.red())
    bytes.push(color.green())
    bytes.push(color.blue())
  }

  Band { bytes, over_limit: pixels.count(pixel => pixel is :over_limit) }
}

fn header(poster: Poster) -> Text { "P6\n{poster.view.width} {poster.view.height}\n255\n" }

// Returns how many pixels exceeded the limit. It draws a band at a time, so that a large poster
// takes no more memory than a small one.
pub fn write<E>(poster: Poster, add: fn([u8]) fails E, band_size: Int = 1 << 18) -> Int {
  require band_size > 0

  claim if succeeds {
    result == poster.count_over_limit(poster.view.width * poster.view.height)
  }

  add(header(poster))
  area = poster.view.width * poster.view.height
  var start = 0, over_limit = 0
  while start < area {
    invariant 0 <= start <= area and over_limit == poster.count_over_limit(start)

    pixels = parallel.filled_by(min(band_size, area - start), i => poster.pixel(start + i))
    band = encode(pixels, poster.border)
    add(band.bytes)
    over_limit += band.over_limit
    start += pixels.size
  }

  over_limit
}

// Whether these bytes are the header and then the poster's first pixels, each in its own place.
spec fn begins_with(poster: Poster, file: [u8]) -> Bool {
  file.starts_with(header(poster)) and every index in 0..(file.size - header(poster).size) / 3 {
    shows(file[header(poster).size..], index, poster.pixel(index), poster.border)
  }
}

pub data Written { file: List<u8>, over_limit: Int }

// Collects all that `write` hands on. A function can't make claims about the calls of its own
// closure, so those about the bytes of `write` stand here.
pub fn written(poster: Poster, band_size: Int) -> Written {
  require band_size > 0

  claim result.file.size == header(poster).size + 3 * poster.view.width * poster.view.height
  claim begins_with(poster, result.file)
  claim result.over_limit == poster.count_over_limit(poster.view.width * poster.view.height)

  var file = List<u8>()
  over_limit = write(poster, bytes => file.extend(bytes), band_size)

  Written { file, over_limit }
}
