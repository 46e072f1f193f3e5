// Judges how clear a picture is.
//
// Fog, darkness and an iced lens all leave a picture without detail. Its overall contrast is no
// guide, since fog is often bright above and dark below, and nor are single pixels, since a dark
// picture is noisy. So the picture is averaged into patches, which removes the noise, and a patch
// shows detail if it breaks the smooth slope between its neighbors.

pub type Clarity = Int where 0 <= it <= 100

const patches_across = 32

// How far a patch has to be from the mean of two opposite neighbors, in 255ths of white.
const min_detail = 3

type Picture { width: Int, height: Int, white: Int, pixels: [u8] }

// Returns the percentage of a picture that shows detail. Returns none unless the file is a whole
// 8-bit binary PGM of at least 32 by 32 pixels.
pub fn clarity(file: [u8]) -> Clarity? {
  picture = try parse(file)
  patches = List.filled_by(patches_across, row => {
    List.filled_by(patches_across, column => picture.patch_brightness(row, column))
  })

  var detailed = 0
  for row in 1..patches_across - 1 {
    for column in 1..patches_across - 1 {
      patch = patches[row][column]
      across = stands_out(patch, patches[row][column - 1], patches[row][column + 1])
      down = stands_out(patch, patches[row - 1][column], patches[row + 1][column])
      if across or down { detailed += 1 }
    }
  }

  detailed * 100 / (patches_across - 2).pow(2)
}

fn stands_out(patch: Int, before: Int, after: Int) -> Bool {
  (2 * patch - before - after).abs() >= 2 * min_detail
}

fn Picture.patch_brightness(self, row: Int, column: Int) -> Int {
  (top, bottom) = (@height * row / patches_across, @height * (row + 1) / patches_across)
  (left, right) = (@width * column / patches_across, @width * (column + 1) / patches_across)
  var total = 0
  for y in top..bottom {
    for pixel in @pixels[y * @width + left..y * @width + right] { total += pixel }
  }

  total * 255 / ((bottom - top) * (right - left) * @white)
}

fn parse(file: [u8]) -> Picture? {
  if not file.starts_with("P5") { return none }
  var at = 2
  width = try header_number(file, edit at)
  height = try header_number(file, edit at)
  white = try header_number(file, edit at)
  if width < patches_across or height < patches_across or white < 1 or white > 255 { return none }

  // Exactly one space ends the header, since the first pixel may look like another.
  separator = try file.get(at)
  pixels = file[at + 1..]
  if not separator.is_space() or width.checked_mul(height) != pixels.size { return none }
  Picture { width, height, white, pixels }
}

const digits = ascii_set("0123456789")

// Reads the next number, after any spaces and comments.
fn header_number(file: [u8], edit at: Int) -> Int? {
  while file.get(at) is some(byte) and (byte.is_space() or byte == '#') {
    at += if byte == '#' { file[at..].find_or_end('\n') } else { 1 }
  }

  start = at
  at = file.skip(start, digits)
  file[start..at].to_int()
}
