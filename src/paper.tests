test "turning goes from wide to tall to square to wide, around the same center" {
  wide = Paper { shape: :wide, size: 4, x: 1000, y: -500 }
  (tall, square) = (wide.turned(), wide.turned().turned())
  expect wide.corners() == (Spot { x: -6073, y: -5500 }, Spot { x: 8073, y: 4500 })
  expect tall.corners() == (Spot { x: -4000, y: -7573 }, Spot { x: 6000, y: 6573 })
  expect square.corners() == (Spot { x: -4000, y: -5500 }, Spot { x: 6000, y: 4500 })
  expect square.turned() == wide
}

test "sizing goes through each size, keeps the center, and stops at each end" {
  var paper = Paper { shape: :tall, size: 1, x: 125, y: 250 }
  for (by, expected) in [(1, [2, 3, 4, 5, 6, 8, 12, 16, 16]), (-1, [12, 8, 6, 5, 4, 3, 2, 1, 1])] {
    for size in expected {
      paper = paper.resized(by)
      expect paper == Paper { shape: :tall, size, x: 125, y: 250 }
    }
  }
}

test "a step is a twentieth of the short side, whatever the shape" {
  paper = Paper { shape: each(Shape.all), size: 3, x: 0, y: 0 }
  expect paper.step(:left) == Paper { ..paper, x: -375 }
  expect paper.step(:down) == Paper { ..paper, y: 375 }
}

test "the largest paper stops with all of it in the bath" {
  paper = Paper { shape: each(Shape.all), size: 16, x: max_offset, y: -max_offset }
  expect paper.step(:right) is none and paper.step(:up) is none and paper.step(:left) is not none
  expect paper.corners().1.x <= max_coordinate and paper.corners().0.y >= -max_coordinate
}
