fn drawn(draw: fn(edit Picture)) -> Text {
  var picture = Picture.new(2, 1, _ => Color.black), frame = Frame.new((2, 1))
  draw(edit picture)
  picture.paint(edit frame)
  frame.text().trim()
}

test "dots share a cell, and those outside the picture are left out" {
  expect drawn((edit picture) => {
    along_line(vec2(-3.5, -3.5), vec2(9.5, 9.5), 0.5, (point, _) => picture.dot(point, :red))
  }) == "⠑⢄"
}

test "a new ink takes the cell over" {
  expect drawn((edit picture) => {
    over_disc(vec2(2.0, 2.0), 9.0, point => picture.dot(point, :red))
    picture.dot(vec2(0.0, 0.0), :blue)
  }) == "⠁⣿"
}
