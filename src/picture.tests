import random
import ./sample_pictures { drawn, fog, ridge }
import ./site { Tuning }

test "ground shows detail, and sky and fog don't" {
  expect clarity(drawn(32, 32, (x, y) => (x + y) % 2 * 255)) == 100
  expect clarity(ridge()) is some(percent) and 55 <= percent <= 60
  expect clarity(fog()) == 0
}

test "the noise of a dark picture isn't detail" {
  var rng = random.new(2)
  expect clarity(drawn(640, 480, (_, _) => rng.below(30))) == 0
}

test "neither the noise of a small, dark picture nor static is detail" {
  (width, height, noise) = each((160, 120, 30), (64, 64, 30), (640, 480, 256))
  var rng = random.new(2)
  expect clarity(drawn(width, height, (_, _) => rng.below(noise))) is some(percent) and percent < 15
}

test "the bands in fog that has few shades aren't detail" {
  expect clarity(drawn(64, 64, white: 15, (_, y) => 14 - y / 7)) == 0
}

// Small pictures are drawn most often, since averaging does the least for them.
fn draw_side(edit rng: random.Rng) -> Int { 32 + rng.below(1 << rng.below(9)) }

test "a picture with no land in it isn't clear, whatever its size, shades, slope and noise" (
  seed: u32,
) {
  var rng = random.new(seed)
  (width, height) = (draw_side(edit rng), draw_side(edit rng))
  white = 255 >> rng.below(8)
  noise = rng.below(white + 1) >> rng.below(6)
  (top, bottom) = (rng.below(white - noise + 1), rng.below(white - noise + 1))
  file = drawn(width, height, white, (_, y) => {
    top + (bottom - top) * y / height + rng.below(noise + 1)
  })

  expect clarity(file) is some(percent) and percent < Tuning {}.min_clarity
}

test "rough ground under a sky is clear at any size, through a little noise" (seed: u32) {
  var rng = random.new(seed)
  (width, height) = (draw_side(edit rng), draw_side(edit rng))
  noise = rng.below(8)
  ground = List.filled_by(32 * 32, _ => 40 + rng.below(100))
  file = drawn(width, height, (x, y) => {
    (column, row) = (x * 32 / width, y * 32 / height)
    rng.below(noise + 1) + if row < 12 { 220 } else { ground[row * 32 + column] }
  })

  expect clarity(file) is some(percent) and percent >= Tuning {}.min_clarity
}

test "a caption doesn't make fog clear" {
  captioned = drawn(100, 70, (x, y) => if 3 <= y < 7 and x % 7 < 3 { 0 } else { 200 })
  expect clarity(captioned) is some(percent) and percent < 15
}

test "a header may have comments, and another value for white" {
  pixels = List.filled_by(1024, i => u8(i % 2))
  expect clarity(concat(["P5 # by a camera\n32 32\n#\n15\n", pixels])) == 100
  expect clarity(concat(["P5 32 32 255\n", pixels])) == 0
}

test "a picture that's cut off, too small or of another kind is refused" {
  expect clarity(ridge()[..1000]) is none
  expect clarity(drawn(31, 40, (_, _) => 0)) is none
  header = each("", "P6 32 32 255\n", "P5 32 32 0\n", "P5 32 32 256\n", "P5 #", "P5 32 32 255x")
  expect clarity(concat([header, List.filled(1024, u8(0))])) is none
}

test "no header makes it panic" (width: Int, height: Int, white: u8, rest: List<u8>) {
  _ = clarity(concat(["P5", rest]))
  _ = clarity(concat(["P5 {width} {height} {white}\n", rest]))
}
