test "a climb gets to the top of a slope, however steep or gentle" {
  scale = each(1e-300, 1.0, 1e300)
  gradient: List<F64> = [3.0 * scale, 0.0, -4.0 * scale]
  summit = climb(normalized([-1.0, 2.0, 2.0]), 1e-15, place => dot(gradient, place), _ => gradient)
  expect (summit.height / scale - 5.0).abs() < 1e-12
}

test "a climb takes few steps to cross a plateau, or to follow a ridge" {
  weights: List<F64> = [1.0, each(0.9999, -1000.0), 0.5, 0.0]
  var steps = 0
  summit = climb(
    normalized([1.0, 1.0, 1.0, 1.0]),
    1e-15,
    place => dot(weights, place.map(part => part * part)),
    place => {
      steps += 1
      List.filled_by(4, i => 2.0 * weights[i] * place[i])
    },
  )

  expect (summit.height - 1.0).abs() < 1e-10 and steps < 100
}

test "on flat ground, a climb stays where it started" {
  expect climb([0.6, 0.8], 1e-15, _ => 0.0, _ => [0.0, 0.0]).place == [0.6, 0.8]
}

test "a gradient that isn't finite is a failure" {
  expect climb([0.6, 0.8], 1e-15, _ => 0.0, _ => [F64.infinity(), 0.0]) fails Overflow {}
}
