import ./shapes { Blot }

test "the runs cover the leaf's own pixels, and no others" (blot: Blot) {
  var covered = List<(Int, Int)>()
  for y, line in blot.silhouette().lines {
    for run in line {
      for x in run.from..run.to { covered.push((x, y)) }
    }
  }

  expect covered == blot.pixels()
}

test "pixels that are exactly the gap apart, in a straight line, are clear" {
  dot = Silhouette(1, 1, [true])
  (right, down) = each((3, 4), (-4, 3), (0, -5), (5, 0))
  expect dot.is_clear_of_copy(Offset { right, down }, 5)
  expect not dot.is_clear_of_copy(Offset { right, down }, 6)
}

test "a copy is clear just when every pair of pixels is" (blot: Blot) {
  (shape, pixels) = (blot.silhouette(), blot.pixels())
  for gap in [1, 2, 5] {
    for right in -9..=9 {
      for down in -9..=9 {
        is_near = pixels.any(((x, y)) => {
          pixels.any(
            other => (other.0 + right - x).pow(2) + (other.1 + down - y).pow(2) < gap * gap
          )
        })

        expect shape.is_clear_of_copy(Offset { right, down }, gap) == not is_near
      }
    }
  }
}
