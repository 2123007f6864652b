// A grid of pixels, shown two to a terminal cell by half blocks.
import extra/tui { Frame, Style }
import ./geometry { Point }

// One of the terminal's 256 numbered colors.
pub type Ink = u8

// The backdrop is drawn as blank cells, so that the figures still show on a terminal without color.
data Pixel { ink: Ink, is_figure: Bool }

pub const width = 80
pub const height = 36

pub type Picture { pixels: List<Pixel> } where pixels.size == width * height

pub fn Picture.new(backdrop: fn(Point) -> Ink) -> Picture {
  pixels = List.filled_by(width * height, i => {
    Pixel { ink: backdrop(Point { x: i % width, y: i / width }), is_figure: false }
  })

  Picture { pixels }
}

// Whatever falls outside the picture is clipped.
pub fn Picture.dot(edit self, at: Point, ink: Ink) {
  if 0 <= at.x < width and 0 <= at.y < height {
    @pixels[at.y * width + at.x] = Pixel { ink, is_figure: true }
  }
}

pub fn Picture.line(edit self, from: Point, to: Point, ink: Ink) {
  steps = max(from.distance_to(to), 1)
  for step in 0..=steps { @dot(from.partway(to, step, steps), ink) }
}

// Draws a sprite from its top left corner. Each letter is a pixel, and a dot is see-through.
pub fn Picture.stamp(edit self, corner: Point, sprite: Str, ink_of: fn(u8) -> Ink) {
  for down, row in sprite.lines() {
    for right, letter in row.bytes {
      if letter != '.' { @dot(corner.moved(right, down), ink_of(letter)) }
    }
  }
}

pub fn Picture.show(self, edit frame: Frame, first_row: Int) {
  for row in 0..height / 2 {
    for x in 0..width {
      (glyph, style) = cell(@pixels[2 * row * width + x], @pixels[(2 * row + 1) * width + x])
      frame.put(x, first_row + row, glyph, style)
    }
  }
}

fn cell(upper: Pixel, lower: Pixel) -> (Str, Style) {
  if upper.is_figure {
    (if upper == lower { "█" } else { "▀" }, ink_on(upper.ink, lower.ink))
  } else if lower.is_figure {
    ("▄", ink_on(lower.ink, upper.ink))
  } else {
    (" ", ink_on(upper.ink, upper.ink))
  }
}

pub fn ink_on(ink: Ink, paper: Ink) -> Style {
  Style { color: :numbered(ink), background: :numbered(paper) }
}
