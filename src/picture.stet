// The stage's pixels, shown two to a terminal cell by half blocks.
import extra/tui { Frame, Style }
import ./geometry { Point, stage_height, stage_width }

// One of the terminal's 256 numbered colors.
pub type Ink = u8

// The backdrop is drawn as blank cells, so that the figures still show on a terminal without color.
data Pixel { ink: Ink, is_figure: Bool }

pub type Picture { pixels: List<Pixel> } where pixels.size == stage_width * stage_height

pub fn Picture.new(backdrop: fn(Point) -> Ink) -> Picture {
  pixels = List.filled_by(stage_width * stage_height, i => {
    Pixel { ink: backdrop(Point { x: i % stage_width, y: i / stage_width }), is_figure: false }
  })

  Picture { pixels }
}

// Whatever falls outside the picture is clipped.
pub fn Picture.dot(edit self, at: Point, ink: Ink) {
  if at.is_on_stage() {
    @pixels[at.y * stage_width + at.x] = Pixel { ink, is_figure: true }
  }
}

pub fn Picture.line(edit self, from: Point, to: Point, ink: Ink) {
  steps = max(from.distance_to(to), 1)
  for step in 0..=steps { @dot(from.partway(to, step, steps), ink) }
}

// Draws a sprite from its top left corner. Each letter is a pixel, and a dot is see-through.
pub fn Picture.stamp(edit self, corner: Point, sprite: Str, ink_of: fn(u8) -> Ink) {
  for down, row in sprite.lines() {
    for right, letter in row.bytes {
      if letter != '.' { @dot(corner.moved(right, down), ink_of(letter)) }
    }
  }
}

pub fn Picture.show(self, edit frame: Frame, first_row: Int) {
  for row in 0..stage_height / 2 {
    for x in 0..stage_width {
      (glyph, style) =
        cell(@pixels[2 * row * stage_width + x], @pixels[(2 * row + 1) * stage_width + x])
      frame.put(x, first_row + row, glyph, style)
    }
  }
}

fn cell(upper: Pixel, lower: Pixel) -> (Str, Style) {
  if upper.is_figure {
    (if upper == lower { "█" } else { "▀" }, ink_on(upper.ink, lower.ink))
  } else if lower.is_figure {
    ("▄", ink_on(lower.ink, upper.ink))
  } else {
    (" ", ink_on(upper.ink, upper.ink))
  }
}

pub fn ink_on(ink: Ink, paper: Ink) -> Style {
  Style { color: :numbered(ink), background: :numbered(paper) }
}
