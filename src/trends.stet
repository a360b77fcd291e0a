// Finds the shapes that are becoming more common, across all cars.
must only panic explicitly

import ./curve { Sample }
import ./limits { Limits }
import ./shape { Shape }

// The last `window` tightenings are compared with as many before them.
pub const window = 100

// Good curves drift toward a limit before any fails, so those near one are counted too.
pub type Pattern = fault(Shape) | nearly_soft | nearly_stiff

pub fn Pattern.label(self) -> Str {
  match self {
    :fault(fault) => fault.label
    :nearly_soft => "Good, nearly soft"
    :nearly_stiff => "Good, nearly stiff"
  }
}

data Tightening { bolt: Size, pattern: Pattern? }

pub type History { tightenings: Deque<Tightening> = Deque() }

pub data Trend {
  pattern: Pattern,
  earlier: Size,
  recent: Size,
  // The bolt that has shown this pattern most.
  usual_bolt: Size,
  // How long ago it was seen each time, in tightenings. The newest tightening is 0.
  ages: List<Size>,
}

pub fn History.new() -> History { History {} }

pub fn History.add(edit self, bolt: Size, found: Shape, limits: Limits, samples: [Sample]) {
  if found is :loosened | :barely_turned { return }
  pattern: Pattern? = if found is :good { near_limit(limits, samples) } else { :fault(found) }
  @tightenings.push_back(Tightening { bolt, pattern })
  if @tightenings.size > 2 * window { _ = @tightenings.pop_front() }
}

// A good rise is near a limit if it ends in the outer tenth of the angles that are allowed.
fn near_limit(limits: Limits, samples: [Sample]) -> Pattern? {
  seat = curve.find_seat(samples, limits.seat_torque) else panic("a good curve has a seat")
  rise = curve.rise_angle(samples[seat..], limits.max_fall)
  allowed = limits.max_rise - limits.min_rise
  if (limits.max_rise - rise) * 10 < allowed { return :nearly_soft }
  if (rise - limits.min_rise) * 10 < allowed { :nearly_stiff } else { none }
}

// How many tightenings are on each side of the comparison. It's less than `window` at first.
pub fn History.compared(self) -> Size { @tightenings.size / 2 }

// Returns each pattern in the history, with the rising ones first and then the commonest.
pub fn History.trends(self) -> List<Trend> {
  var ages_by_pattern = Map<Pattern, List<Size>>()
  for age in 0..@tightenings.size {
    if @at_age(age).pattern is some(pattern) {
      ages_by_pattern.get_or_insert(pattern, []).push(age)
    }
  }

  ages_by_pattern
    .map((pattern, ages) => @trend(pattern, ages))
    .sorted_by(trend => (not trend.is_rising(), -trend.recent))
}

fn History.at_age(self, age: Size) -> Tightening {
  @tightenings.get(@tightenings.size - 1 - age) else panic("ages come from this history")
}

fn History.trend(self, pattern: Pattern, ages: [Size]) -> Trend {
  bolts = ages.map(age => @at_age(age).bolt)
  Trend {
    pattern,
    recent: ages.count(age => age < @compared()),
    earlier: ages.count(age => @compared() <= age < 2 * @compared()),
    usual_bolt: bolts.max_by(bolt => bolts.count(other => other == bolt))
      else panic("the pattern was seen"),
    ages,
  }
}

// If nothing has changed, the difference between two counts has a standard deviation of about the
// root of their sum. Asking for two of those keeps chance from raising most false alarms.
pub fn Trend.is_rising(self) -> Bool {
  growth: i128 = @recent - @earlier
  growth > 0 and growth * growth >= 4 * (@recent + @earlier)
}
