// Pictures for the tests.
import random

pub fn drawn(width: Int, height: Int, white: Int = 255, shade: fn(Int, Int) -> Int) -> List<u8> {
  var file = concat(["P5\n{width} {height}\n{white}\n"])
  for y in 0..height {
    for x in 0..width { file.push(u8(shade(x, y))) }
  }

  file
}

// An empty sky above rough ground.
pub fn ridge() -> List<u8> {
  var rng = random.new(1)
  drawn(32, 32, (_, y) => if y < 14 { 220 } else { 60 + rng.below(60) })
}

pub fn fog() -> List<u8> { drawn(32, 32, (_, y) => 240 - 5 * y) }

// Night noise, in blotches 6 pixels wide whose shades run from 10 to 50.
pub fn blotches() -> List<u8> {
  var rng = random.new(1)
  shades = List.filled_by(107 * 80, _ => 10 + rng.below(41))
  drawn(640, 480, (x, y) => shades[y / 6 * 107 + x / 6])
}

// A sky above checkered ground, whose pixels average exactly this shade.
pub fn land(average: Int) -> List<u8> {
  drawn(32, 32, (x, y) => if y < 14 { average } else { average - 20 + (x + y) % 2 * 40 })
}

// Land like that at any size, whose pixels add up to `total`. It has as much contrast as will fit.
pub fn land_with_total(width: Int, height: Int, white: Int, total: Int) -> List<u8> {
  count = width * height
  average = total / count
  contrast = min(average, white - average)
  var pixels = List.filled_by(count, at => {
    (column, row) = (at % width * 32 / width, at / width * 32 / height)
    if row < 14 { average } else { average - contrast + (column + row) % 2 * 2 * contrast }
  })

  var missing = total - pixels.sum()
  while missing != 0 {
    for edit pixel in pixels {
      if 0 <= pixel + missing.sign() <= white {
        pixel += missing.sign()
        missing -= missing.sign()
      }
    }
  }

  drawn(width, height, white, (x, y) => pixels[y * width + x])
}

// The ridge, with a comment in its header that brings it to this many bytes.
pub fn of_size(size: Int) -> List<u8> {
  plain = ridge()
  concat(["P5\n#", "x".repeat(size - plain.size - 2), plain[2..]])
}
