import ./bubble { Angle, Distance, Height }

fn ring(places: [(Angle, Distance)], height: Height) -> List<Bubble> {
  places.map(((angle, distance)) => Bubble { angle, distance, height, radius: 100 })
}

const scattered: List<(Angle, Distance)> = [
  (10, 300), (80, 750), (150, 450), (200, 850), (290, 600),
]

test "five scattered holes fix a join" {
  cheese = Cheese.checked(2, ring(scattered, 120)) else panic("it was refused")
  expect cheese.holes(Face { cut: 1 }).size == 5
  expect cheese.holes(Face { cut: 0 }).is_empty() and cheese.holes(Face { cut: 2 }).is_empty()
}

test "four holes are too few" { expect Cheese.checked(2, ring(scattered[..4], 120)) is none }

test "every cut needs its holes" { expect Cheese.checked(3, ring(scattered, 120)) is none }

test "holes that look the same after a turn are refused" {
  pinwheel: List<(Angle, Distance)> = [
    (0, 400), (40, 800), (90, 600), (180, 400), (220, 800), (270, 600),
  ]
  expect Cheese.checked(2, ring(pinwheel, 120)) is none
}

test "holes that look the same after a flip are refused" {
  butterfly: List<(Angle, Distance)> = [(0, 600), (50, 400), (310, 400), (120, 800), (240, 800)]
  expect Cheese.checked(2, ring(butterfly, 120)) is none
}

test "two cuts that look alike are refused, unless the sizes of their holes tell them apart" {
  halfway = ring(scattered, 180)
  off_center = ring(scattered, 160)
  expect Cheese.checked(3, halfway) is none
  expect Cheese.checked(3, off_center) is not none
}

test "a bubble may not break through the rind at either end" {
  expect Cheese.checked(2, ring(scattered, 90)) is none
  expect Cheese.checked(2, ring(scattered, 150)) is none
}
