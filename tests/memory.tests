import bytes
import saturation { Blend, Table }
import sim
import ./helpers/charts { every_half }

// Some sizes are just past a power of two, where a list that grew by doubling would waste the most.
const sizes = [2, 3, 23, 33, 257, 63_487]

test "a table takes four bytes a point" {
  points = every_half()
  for size in sizes {
    chart = Table(points[..size])
    copied = sim.bytes_allocated(() => {
      var twin = copy chart
      _ = twin.size()
    })

    expect copied == 4 * size

    // This also counts what doesn't grow with the points: the Table itself, and the heap's padding.
    expect bytes.memory_size(chart) is some(total) and total <= 4 * size + 256
  }
}

// The test above can't see a list's spare room, since a copy has none.
test "building asks for the table's four bytes a point, and eight more to check the data" {
  points = every_half()
  for size in sizes {
    expect sim.bytes_allocated(() => { _ = Table(points[..size]) }) == (4 + 8) * size
  }
}

test "a blend takes four bytes a point" {
  points = every_half()
  (bubble_size, dew_size) = (each(sizes), each(sizes))
  (bubble, dew) = (points[..bubble_size], points[..dew_size])
  size = bubble_size + dew_size

  expect bytes.memory_size(Blend(bubble, dew)) is some(total) and total <= 4 * size + 512

  // This is what its two tables ask for, so it has no other list, and no spare room.
  expect sim.bytes_allocated(() => { _ = Blend(bubble, dew) }) == (4 + 8) * size
}

test "a shifted table or blend takes four bytes a point" {
  size = each(sizes)
  points = every_half()
  (chart, blend) = (Table(points[..size]), Blend(points[..size], points[..size]))

  expect bytes.memory_size(chart.shifted(0.0)) is some(one) and one <= 4 * size + 256
  expect bytes.memory_size(blend.shifted(0.0)) is some(both) and both <= 4 * 2 * size + 512

  // This is what building asks for, and eight more a point for the shifted points.
  expect sim.bytes_allocated(() => { _ = chart.shifted(0.0) }) == (4 + 8 + 8) * size
  expect sim.bytes_allocated(() => { _ = blend.shifted(0.0) }) == (4 + 8 + 8) * 2 * size
}
