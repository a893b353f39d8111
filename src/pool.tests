test "the camera keeps the swimmer in view, wherever it goes" (x: i32, y: i32, wide: u8, tall: u8) {
  size = vec2(F64(wide) + 1.0, F64(tall) + 1.0)
  swimmer = vec2(F64(x), F64(y)) / 100.0
  dot = Camera.new(size, vec2(1.0, 0.0), vec2(8.0, 5.5), swimmer).on_screen(swimmer)
  expect 0.0 < dot.x < size.x and 0.0 < dot.y < size.y
}

test "the camera holds still while the swimmer is well inside" {
  camera = Camera.new(vec2(160.0, 110.0), vec2(1.0, 0.0), vec2(8.0, 5.5), vec2(2.0, 0.5))
  expect camera.on_screen(vec2(1.0, 0.0)) == vec2(80.0, 55.0)
  expect camera.on_screen(vec2(2.0, 1.0)) == vec2(100.0, 35.0)
}
