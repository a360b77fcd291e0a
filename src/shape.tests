import ./fixtures { finish, m10, through }

fn shape_of(corners: [(Int, Int)]) -> Shape { judge(m10, Rundown {}, through(corners)) }

test "a bolt that runs down, seats and rises is good" {
  expect shape_of(finish(900, [(60, 47)])) == :good
  expect shape_of(finish(900, [(60, 47), (58, 0)])) == :good
  expect shape_of(finish(900, [(30, 27), (30, 0), (31, 28), (60, 47)])) == :good
  expect shape_of([(-5000, 1), (-4110, 1), (-4100, 8), (-4040, 47)]) == :good
}

test "each limit is itself allowed, and the next value isn't" {
  expect shape_of(finish(each(540, 1440), [(each(40, 80), each(45, 52))])) == :good
  expect shape_of(finish(539, [(60, 47)])) == :crossed
  expect shape_of(finish(1441, [(60, 47)])) == :seated_late
  expect shape_of(finish(900, [(39, 47)])) == :stiff
  expect shape_of(finish(900, [(81, 47)])) == :soft
  expect shape_of(finish(900, [(60, 44)])) == :under_torque
  expect shape_of(finish(900, [(60, 53)])) == :over_torque
}

test "a crossed thread fails though it reaches the target" {
  expect shape_of([(0, 1), (120, 2), (420, 47)]) == :crossed
  expect shape_of([(0, 1), (400, 5), (890, 1), (900, 8), (960, 47)]) == :crossed
  expect shape_of([(0, 1), (400, 4), (890, 1), (900, 8), (960, 47)]) == :good
}

test "a stripped thread fails though it reaches the target" {
  expect shape_of(finish(900, [(60, 47), (75, 20)])) == :stripped
  expect shape_of(finish(900, [(20, 30), (25, 25), (60, 47)])) == :stripped
  expect shape_of(finish(900, [(20, 30), (25, 26), (60, 47)])) == :good
}

test "a rise that flattens out is stripping, even inside the limits for torque and angle" {
  expect shape_of(finish(900, [(60, 44), (80, 47)])) == :stripped
  expect shape_of(finish(900, [(60, 43), (80, 47)])) == :good
}

test "a bolt that never seats is Barely turned, Not seated or Stripped thread" {
  expect shape_of([(0, 0)]) == :barely_turned
  expect shape_of([(0, 0), (15, 1)]) == :barely_turned
  expect shape_of([(0, 0), (each(16, 1440), 1)]) == :not_seated
  expect shape_of([(0, 0), (1441, 1)]) == :stripped
}

test "a second hit is harmless only if it leaves the bolt as it was" {
  expect shape_of([(0, 0), (5, 47), (4, 0)]) == :already_tight
  expect shape_of([(0, 0), (15, 52)]) == :already_tight
  expect shape_of([(0, 0), (16, 47)]) == :tightened_twice
  expect shape_of([(0, 0), (5, 53)]) == :tightened_twice
  expect shape_of([(0, 0), (5, 47), (12, 10)]) == :stripped
}

test "a loosening is known by its angle or its torque" {
  expect shape_of([(0, 0), (-4, each(-40, 40)), (-700, 0)]) == :loosened
  expect shape_of([(0, 0), (-3, 0)]) == :loosened
  expect shape_of([(0, 0), (-1, 8), (-1, 0)]) == :loosened
  expect shape_of([(0, 0), (0, -8), (0, 0)]) == :loosened
}

test "a run within the play is forward, unless it ends behind its start and used force there" {
  expect shape_of([(0, 0), (-1, 0)]) == :barely_turned
  expect shape_of([(0, 0), (-1, each(-7, 7)), (-1, 0)]) == :barely_turned
  expect shape_of([(0, 47), (-1, 0)]) == :already_tight
  expect shape_of([(0, 0), (-1, 47), (0, 0)]) == :already_tight
}

test "a good tightening that's then backed off isn't good" {
  expect shape_of(finish(900, [(60, 47), (57, 0)])) == :changed_direction
  expect shape_of(finish(900, [(60, 47), (59, -30)])) == :changed_direction
}

test "a gap could hide a fault, so it's bad data" {
  rest = through([(500, 1), (890, 1), (900, 8), (960, 47)])
  expect judge(m10, Rundown {}, through([(0, 1), (490, 1)]) + rest) == :good
  expect judge(m10, Rundown {}, through([(0, 1), (489, 1)]) + rest) == :bad_data
  expect judge(m10, Rundown {}, []) == :bad_data
}

type Seat = Int where 540 <= it <= 1440
type Rise = Int where 40 <= it <= 80
type Peak = Int where 45 <= it <= 52

test "every straight rise within the limits is good" (rundown: Seat, rise: Rise, peak: Peak) {
  expect shape_of(finish(rundown, [(rise, peak)])) == :good
}

// On a hard joint, the wrench's play can be a quarter of the whole rise.
const hard_joint = Limits { ..m10, min_rise: 6, max_rise: 12, max_step: 5 }

test "springing back out of the last quarter of the rise isn't stripping" {
  rise: List<(Int, Int)> = [(0, 1), (590, 1), (600, 8), (608, 47)]
  expect judge(hard_joint, Rundown {}, through(rise)) == :good
  expect judge(hard_joint, Rundown {}, through(rise + [(606, 0)])) == :good

  flat: List<(Int, Int)> = [(0, 1), (590, 1), (600, 8), (606, 47), (608, 47), (606, 0)]
  expect judge(hard_joint, Rundown {}, through(flat)) == :stripped
}
