const ruler = Segment { from: Point { x: 0, y: 0 }, to: Point { x: 80, y: 60 } }

test "nearness is measured square on from the side of a segment" {
  beside = Point { x: 40 - 6, y: 30 + 8 }
  expect ruler.is_near(beside, 10) and not ruler.is_near(beside, 9)
}

test "past either end, nearness is measured from that end" {
  point = each(Point { x: -3, y: -4 }, Point { x: 84, y: 63 })
  expect ruler.is_near(point, 5) and not ruler.is_near(point, 4)
}

test "a segment of no length is a point" {
  dot = Segment { from: Point { x: 5, y: 5 }, to: Point { x: 5, y: 5 } }
  expect dot.is_near(Point { x: 8, y: 9 }, 5) and not dot.is_near(Point { x: 8, y: 9 }, 4)
}

test "nearness is exact beside a segment whose length isn't a whole number of grains" {
  // These are 1,023.9 and 1,024.6 grains from a segment that's 360.6 long.
  bevel = Segment { from: Point { x: 0, y: 0 }, to: Point { x: 255, y: 255 } }
  expect bevel.is_near(Point { x: 824, y: -624 }, 1024)
  expect not bevel.is_near(Point { x: 825, y: -624 }, 1024)
}
