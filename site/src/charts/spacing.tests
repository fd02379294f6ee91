test "labels that have room stay by their marks, and a crowd is centered on its own" {
  expect along_line([10.0, 50.0, 90.0], 10.0, 0.0, 100.0) == [10.0, 50.0, 90.0]
  expect along_line([10.0, 50.0, 50.0, 50.0], 10.0, 0.0, 100.0) == [10.0, 40.0, 50.0, 60.0]
  expect along_line([0.0, 0.0, 100.0, 100.0], 10.0, 0.0, 100.0) == [0.0, 10.0, 90.0, 100.0]
  expect round_circle([0.0, 180.0, 360.0], 20.0) == [10.0, 180.0, 350.0]
}

type Degrees = Int where 0 <= it <= 360
type Marks = List<Degrees> where 2 <= it.size <= 8

test "wherever the marks are, their labels keep their order, their distance and their bounds" (
  marks: Marks,
) {
  wanted = marks.sorted().map(mark => F64(mark))
  (line, circle) = (along_line(wanted, 40.0, 20.0, 340.0), round_circle(wanted, 16.0))
  for at in 1..wanted.size {
    expect line[at] - line[at - 1] >= 40.0 and circle[at] - circle[at - 1] >= 16.0
  }

  last = wanted.size - 1
  expect line[0] >= 20.0 and line[last] <= 340.0 and circle[0] + 360.0 - circle[last] >= 16.0
}
