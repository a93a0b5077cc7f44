// Each pixel's red and green are its x and y.
fn numbered(width: Int, height: Int, blue: u8) -> Ppm {
  Ppm(width, height, (y, edit row) => {
    for x in 0..width { set_pixel(edit row, x, colors.rgb(u8(x), u8(y), blue)) }
  })
}

test "a file has its header, and then each row's pixels from the top left" {
  expect numbered(2, 2, 9).file == concat(["P6\n2 2\n255\n", [0, 0, 9, 1, 0, 9, 0, 1, 9, 1, 1, 9]])
}

test "a strip is pasted into a picture of another size, and changes nothing else" {
  var target = numbered(3, 2, 0)
  target.paste(1, 1, numbered(10, 10, 9).strip(4, 7, 2))
  expect target.file
    == concat(["P6\n3 2\n255\n", [0, 0, 0, 1, 0, 0, 2, 0, 0], [0, 1, 0, 4, 7, 9, 5, 7, 9]])
}
