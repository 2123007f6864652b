fn top_rows(picture: Picture) -> List<Text> {
  var frame = Frame.new((stage_width, stage_height / 2))
  picture.show(edit frame, 0)
  frame.text().lines().first_items(2).map(line => "{line.trim_end()}")
}

test "two pixels share a cell, and the backdrop is blank" {
  var picture = Picture.new(_ => 17)
  picture.stamp(Point { x: 1, y: 0 }, "a.a\n.aa\n..a", _ => 1)
  expect top_rows(picture) == [" ▀▄█", "   ▀"]
}

test "each half of a cell keeps its own color" {
  sky = Pixel { ink: 17, is_figure: false }
  expect cell(sky, Pixel { ink: 1, is_figure: true }).1 == ink_on(1, 17)
  expect cell(Pixel { ink: 1, is_figure: true }, sky).1 == ink_on(1, 17)
}

test "a line is clipped at the edge" {
  var picture = Picture.new(_ => 17)
  picture.line(Point { x: -3, y: -3 }, Point { x: 3, y: 3 }, 1)
  expect top_rows(picture) == ["▀▄", "  ▀▄"]
}
