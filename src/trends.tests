import ./fixtures { crossed, good_b, m10, through }

// Each group is a count, a bolt and a shape.
fn history_of(groups: [(Int, Size, Shape)]) -> History {
  var history = History.new()
  samples = through(good_b)
  for (count, bolt, found) in groups {
    for _ in 0..count { history.add(bolt, found, m10, samples) }
  }

  history
}

fn is_rising(earlier: Int, recent: Int) -> Bool {
  history = history_of([
    (100 - earlier, 0, :good),
    (earlier, 0, :crossed),
    (recent, 0, :crossed),
    (100 - recent, 0, :good),
  ])
  trend = history.trends()[0]
  expect trend.earlier == earlier and trend.recent == recent
  trend.is_rising()
}

test "a shape is rising when it has grown by more than chance would explain" {
  expect is_rising(0, 4) and is_rising(1, 7) and is_rising(20, 35)
  expect not is_rising(0, 3) and not is_rising(1, 6) and not is_rising(20, 34)
  expect not is_rising(50, 50) and not is_rising(30, 0)
}

test "a short history is compared half with half" {
  expect History.new().trends().is_empty()
  expect history_of([(4, 0, :good), (4, 0, :soft)]).trends()[0].is_rising()
  expect not history_of([(9, 0, :soft)]).trends()[0].is_rising()
}

test "old tightenings are forgotten, and loosenings aren't counted" {
  expect history_of([(9, 0, :soft), (200, 0, :good)]).trends().is_empty()
  expect history_of([(9, 0, :loosened), (9, 0, :barely_turned)]).compared() == 0
}

test "a rising shape comes before a commoner one, and names its usual bolt" {
  trends = history_of([(20, 0, :soft), (3, 5, :crossed), (1, 2, :crossed)]).trends()
  expect trends.map(trend => trend.pattern) == [:fault(:crossed), :fault(:soft)]
  expect trends[0].usual_bolt == 5 and trends[0].ages == [0, 1, 2, 3]
}

test "a good rise near either limit is a pattern of its own" {
  rises = [43, 44, 76, 77].map(rise => near_limit(m10, through([(0, 8), (rise, 47)])))
  expect rises == [some(:nearly_stiff), none, none, some(:nearly_soft)]
}

type Kind = good | crossed | soft | loosened
type Repeats = Int where 1 <= it <= 80
type Groups = List<(Repeats, Bool, Kind)> where it.size <= 8

test "the trends agree with a plain count of the last tightenings" (groups: Groups) {
  var runs = List<(Int, Size, Shape)>(), all = List<(Size, Shape)>()
  for (count, is_second_bolt, kind) in groups {
    bolt: Size = if is_second_bolt { 1 } else { 0 }
    found = Shape.from_name(kind.name) else panic("each kind is a shape")
    runs.push((count, bolt, found))
    if kind is not :loosened { all += List.filled(count, (bolt, found)) }
  }

  (kept, side) = (all.last_items(200), min(all.size / 2, 100))
  trends = history_of(runs).trends()
  expect trends.size == [Shape.crossed, :soft].count(fault => kept.any(run => run.1 == fault))
  for trend in trends {
    :fault(fault) = trend.pattern else panic("no good curve here is near a limit")
    recent = kept.last_items(side).count(run => run.1 == fault)
    earlier = kept.last_items(2 * side).count(run => run.1 == fault) - recent
    expect trend.recent == recent and trend.earlier == earlier
    expect trend.is_rising()
      == (recent > 0 and F64(recent - earlier) >= 2.0 * F64(recent + earlier).sqrt())
    expect 2 * kept.count(run => run == (trend.usual_bolt, fault))
      >= kept.count(run => run.1 == fault)
  }
}
