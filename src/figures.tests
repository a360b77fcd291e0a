import ./fixtures { breaks_six_limits, finish, loosening, m10, second_hit, stop, through }

// Returns the limits that a run breaks, or "" if it keeps to them all.
fn breaches_of(corners: [(Int, Int)], earlier: Rundown = Rundown {}) -> Text {
  found = measure(m10, earlier, through(corners)) else panic("it has no figures")
  found.breaches() else ""
}

test "the figures are the whole rundown, and the rise without its coasting" {
  samples = through(finish(690) + [(752, 0)])
  expect measure(m10, Rundown { turned: 300.25 }, samples)?.angles() == "rundown 990.25, rise 60.00"
}

test "only a forward run that seats beyond rehit_angle has figures" {
  early: List<(Int, Int)> = [(0, 0), (15, 8), (75, 48)]
  corners: List<(Int, Int)> =
    each([], stop(900), second_hit, early, loosening, finish(990) + [(1047, 0)])
  expect measure(m10, Rundown { turned: 600 }, through(corners)) is none
  expect breaches_of([(0, 0), (16, 8), (76, 48)], Rundown { turned: 600 }) == ""
}

test "each limit is itself allowed, and the next value is named" {
  expect breaches_of(finish(each(540, 1440), [(each(40, 80), each(45, 52))])) == ""
  expect breaches_of(finish(900, [(60, 44)])) == "breaks target_torque"
  expect breaches_of(finish(900, [(60, 53)])) == "breaks max_torque"
  expect breaches_of(finish(539)) == "breaks min_rundown"
  expect breaches_of(finish(1441)) == "breaks max_rundown"
  expect breaches_of(finish(900, [(39, 47)])) == "breaks min_rise"
  expect breaches_of(finish(900, [(81, 47)])) == "breaks max_rise"
  expect breaches_of(finish(900, [(20, 30), (25, 26), (60, 47)])) == ""
  expect breaches_of(finish(900, [(20, 30), (25, 25), (60, 47)])) == "breaks max_fall"
  expect breaches_of(finish(900, [(60, 43), (80, 47)])) == ""
  expect breaches_of(finish(900, [(60, 44), (80, 47)])) == "breaks min_final_slope"
}

test "drag is placed at its least angle in the whole rundown, unless that's in the seating angle" {
  bump: List<(Int, Int)> = [(0, 1), (99, 1), (100, 5), (101, 1), (660, 1), (690, 8), (750, 48)]
  expect breaches_of(bump, Rundown { turned: 300 }) == "breaks max_drag at 400.00"
  expect breaches_of(bump, Rundown { turned: 300, first_drag: 12 }) == "breaks max_drag at 12.00"

  last: List<(Int, Int)> = [(0, 0), (20, 8), (80, 48)]
  expect breaches_of(last, Rundown { turned: 970, first_drag: 960 }) == "breaks max_drag at 960.00"
  expect breaches_of(last, Rundown { turned: 970, first_drag: 960.01 }) == ""
}

test "every broken limit is named, in order" {
  expect breaches_of(breaks_six_limits)
    == "breaks target_torque min_rundown max_drag at 12.00 max_rise max_fall min_final_slope"
}
