fn box(
  preferred: Size,
  grow: Weight = 0,
  shrink: Weight = 0,
  minimum: Size = 0,
  maximum: Size? = none,
) -> Demand {
  Demand { minimum, preferred, maximum, grow, shrink }
}

// Each box's start and end, in a room that starts at 0.
fn placed(demands: [Demand], size: Int, gap: Pixels = 0, justify: Justify = :start) -> Text {
  extents = arrange(demands, Extent { start: 0, size }, gap, justify)
  extents.map(extent => "{extent.start}-{extent.end()}").join(" ")
}

test "boxes grow by their weights, up to their maximum" {
  expect placed([box(10), box(0, grow: 1), box(0, grow: 2)], 110, gap: 5) == "0-10 15-45 50-110"
  expect placed([box(0, grow: 5, maximum: 20), box(0, grow: 1)], 100) == "0-20 20-100"
}

test "boxes shrink by their weights, down to their minimum" {
  expect placed([box(50, shrink: 1), box(50, shrink: 3)], 80) == "0-45 45-80"
  expect placed([box(50, shrink: 1), box(50, shrink: 3, minimum: 48)], 80) == "0-32 32-80"
}

test "unused pixels go where justify says" {
  boxes = [box(10), box(10), box(10)]
  expect placed(boxes, 41, justify: :start) == "0-10 10-20 20-30"
  expect placed(boxes, 41, justify: :center) == "5-15 15-25 25-35"
  expect placed(boxes, 41, justify: :end) == "11-21 21-31 31-41"
  expect placed(boxes, 41, justify: :between) == "0-10 15-25 31-41"
  expect placed([box(10)], 41, justify: :between) == "0-10"
}

test "boxes that don't fit run past the end" {
  boxes = [box(50), box(50, shrink: 1, minimum: 30)]
  expect placed(boxes, each(60, 0, -5), justify: each(Justify.all)) == "0-50 50-80"
}

expect placed([], 10, gap: 3) == ""
