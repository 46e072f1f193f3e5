// Judges how clear and how bright a picture is.
//
// Fog, darkness and an iced lens all leave a picture without detail. Its overall contrast is no
// guide, since fog is often bright above and dark below, and nor are single pixels, since a dark
// picture is noisy. So the picture is averaged into patches, and a patch shows detail if it breaks
// the smooth slope between its neighbors by more than noise or banding could. Blotchy noise can
// pass that test, so a picture has to be bright enough too.

pub type Clarity = Int where 0 <= it <= 100

const patches_across = 32

// The least bend that counts as detail in any picture, in 255ths of white.
const min_bend = 6

// Noise seldom bends a patch by more than this many times its average.
const noise_margin = 3

type Picture { width: Int, height: Int, white: Int, pixels: [u8] }

// Returns the percentage of a picture that shows detail. Returns none unless the file is a whole
// 8-bit binary PGM of at least 32 by 32 pixels.
pub fn clarity(file: [u8]) -> Clarity? {
  picture = try parse(file)
  patches = List.filled_by(patches_across, row => {
    List.filled_by(patches_across, column => picture.patch_brightness(row, column))
  })

  needed = picture.bend_for_detail()
  var detailed = 0
  for row in 1..patches_across - 1 {
    for column in 1..patches_across - 1 {
      patch = patches[row][column]
      across = bend(patches[row][column - 1], patch, patches[row][column + 1])
      down = bend(patches[row - 1][column], patch, patches[row + 1][column])
      if max(across, down) >= needed { detailed += 1 }
    }
  }

  detailed * 100 / (patches_across - 2).pow(2)
}

// Returns the average of a picture's pixels as a percentage of its white, or none as `clarity`
// does.
pub fn brightness(file: [u8]) -> Int? {
  // It's rounded down, so it meets a threshold exactly when the true average does.
  claim if parse(file) is some(picture) {
    result is some(percent) and every threshold in 0..=100 {
      (percent >= threshold)
        == (100 * picture.pixels.sum() >= threshold * picture.white * picture.pixels.size)
    }
  }

  picture = try parse(file)
  picture.pixels.sum(pixel => Int(pixel)) * 100 / (picture.pixels.size * picture.white)
}

// How much the slope changes at the middle of three evenly spaced shades.
fn bend(before: Int, middle: Int, after: Int) -> Int { (2 * middle - before - after).abs() }

fn Picture.bend_for_detail(self) -> Int {
  // A smooth slope is drawn in bands, whose edges bend by less than two shades.
  banding = 2 * 255 / @white

  // Noise is everywhere, so it's gauged where there's little else: at the smoothest quarter of the
  // rows. Averaging divides it by the square root of the number of pixels in a patch.
  rows = List.filled_by(patches_across, row => @grain(@height * row / patches_across))
  patch_size = (@width / patches_across) * (@height / patches_across)
  noise = rows.sorted()[patches_across / 4] * noise_margin
  max(min_bend, banding + (noise * noise / patch_size).isqrt())
}

// The average bend along a row of pixels, in 255ths of white. It skips adjacent pixels, which a
// camera blends.
fn Picture.grain(self, y: Int) -> Int {
  row = @pixels[y * @width..(y + 1) * @width]
  var total = 0
  for x in 2..@width - 2 { total += bend(row[x - 2], row[x], row[x + 2]) }
  total * 255 / ((@width - 4) * @white)
}

fn Picture.patch_brightness(self, row: Int, column: Int) -> Int {
  (top, bottom) = (@height * row / patches_across, @height * (row + 1) / patches_across)
  (left, right) = (@width * column / patches_across, @width * (column + 1) / patches_across)
  var total = 0
  for y in top..bottom {
    for pixel in @pixels[y * @width + left..y * @width + right] { total += pixel }
  }

  total * 255 / ((bottom - top) * (right - left) * @white)
}

fn parse(file: [u8]) -> Picture? {
  if not file.starts_with("P5") { return none }
  var at = 2
  width = try header_number(file, edit at)
  height = try header_number(file, edit at)
  white = try header_number(file, edit at)
  if width < patches_across or height < patches_across or white < 1 or white > 255 { return none }

  // Exactly one space ends the header, since the first pixel may look like another.
  separator = try file.get(at)
  pixels = file[at + 1..]
  if not separator.is_space() or width.checked_mul(height) != pixels.size { return none }
  Picture { width, height, white, pixels }
}

const digits = ascii_set("0123456789")

// Reads the next number, after any spaces and comments.
fn header_number(file: [u8], edit at: Int) -> Int? {
  while file.get(at) is some(byte) and (byte.is_space() or byte == '#') {
    at += if byte == '#' { file[at..].find_or_end('\n') } else { 1 }
  }

  start = at
  at = file.skip(start, digits)
  file[start..at].to_int()
}
