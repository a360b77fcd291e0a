// Draws torque against angle. The rundown is many times longer than the rise, so it's squeezed into
// the left third, and the rise gets the rest.
import extra/tui { Frame, Style }
import ./curve { Sample }
import ./dots { Dots }
import ./kick
import ./limits { Degrees, Limits, NewtonMeters }
import ./rundown { Rundown }
import ./shape
import ./words

const label_columns = 5
const guide_style = Style { dim: true }
const window_style = Style { color: :cyan }

// The angle axis has two scales, which meet at `knee`.
data Axes {
  left: Degrees,
  knee: Degrees,
  right: Degrees,
  bottom: NewtonMeters,
  top: NewtonMeters,
  width: Int,
  height: Int,
}

// Returns the dot that's `part` of `whole` along this many dots.
fn scale(part: Int, whole: Int, dots: Int) -> Int { (part * dots + whole / 2) / max(whole, 1) }

fn Axes.x(self, angle: Degrees) -> Int {
  knee_x = if @knee == @left { 0 } else { @width / 3 }
  if angle <= @knee {
    return scale((angle - @left).units, (@knee - @left).units, knee_x)
  }

  knee_x + scale((angle - @knee).units, (@right - @knee).units, @width - 1 - knee_x)
}

fn Axes.y(self, torque: NewtonMeters) -> Int {
  scale((@top - torque).units, (@top - @bottom).units, @height - 1)
}

fn fit_axes(limits: Limits, samples: [Sample], seat: Sample?, dots: Dots) -> Axes {
  require samples.size > 0

  var least = samples[0].angle, bottom: NewtonMeters = 0
  for sample in samples {
    (least, bottom) = (min(least, sample.angle), min(bottom, sample.torque))
  }

  furthest = curve.furthest_angle(samples)
  top = max(curve.peak_torque(samples), limits.max_torque)
  evenly = Axes {
    left: least,
    knee: least,
    right: furthest,
    bottom,
    top,
    width: dots.width(),
    height: dots.height(),
  }

  if is_drawn_backward(limits, samples) { return evenly }

  // A short pull starts partway across, so that what's missing or was turned earlier can be seen.
  seated_at = seat?.angle else max(furthest, least + limits.min_rundown)
  knee = seated_at - limits.seating_angle
  Axes {
    ..evenly,
    left: min(least, seated_at - limits.min_rundown),
    knee,
    right: max(furthest, seated_at + limits.max_rise) + limits.max_step,
  }
}

// A run that went backward but ended ahead of its start still has a rundown and a rise to show.
fn is_drawn_backward(limits: Limits, samples: [Sample]) -> Bool {
  samples is [first, .., last]
    and last.angle < first.angle
    and shape.is_backward_run(limits, samples)
}

// Returns the samples from the seat on, which is none of them if there's no seat to show.
fn rise_of(limits: Limits, samples: [Sample]) -> [Sample] {
  if is_drawn_backward(limits, samples) { return [] }
  counted = samples[kick.size(limits, samples)..]
  seat = curve.find_seat(counted, limits.seat_torque) else return []
  counted[seat..]
}

pub fn draw(edit frame: Frame, limits: Limits, earlier: Rundown, samples: [Sample], style: Style) {
  if samples.is_empty() or frame.columns <= label_columns or frame.rows < 2 { return }
  var dots = Dots.new(frame.columns - label_columns, frame.rows - 1)
  rise = rise_of(limits, samples)
  seat = rise.first()
  axes = fit_axes(limits, samples, seat, dots)
  draw_guides(edit dots, axes, limits, seat)
  var previous = (axes.x(samples[0].angle), axes.y(samples[0].torque))
  for sample in samples {
    next = (axes.x(sample.angle), axes.y(sample.torque))
    dots.line(previous, next, style)
    previous = next
  }

  dots.put(edit frame, label_columns)
  label_torques(edit frame, axes, limits)
  label_angles(edit frame, axes, limits, earlier, samples, rise)
}

// The box is where a good rise has to end.
fn draw_guides(edit dots: Dots, axes: Axes, limits: Limits, seat: Sample?) {
  for torque in [limits.seat_torque, limits.target_torque] {
    dots.line((0, axes.y(torque)), (axes.width - 1, axes.y(torque)), guide_style, spacing: 4)
  }

  seated_at = seat?.angle else return
  dots.line((axes.x(seated_at), 0), (axes.x(seated_at), axes.height - 1), guide_style, spacing: 4)

  (left, right) = (axes.x(seated_at + limits.min_rise), axes.x(seated_at + limits.max_rise))
  (top, bottom) = (axes.y(limits.max_torque), axes.y(limits.target_torque))
  for y in [top, bottom] { dots.line((left, y), (right, y), window_style) }
  for x in [left, right] { dots.line((x, top), (x, bottom), window_style) }
}

// Where two labels want one row, the later one gets it.
fn label_torques(edit frame: Frame, axes: Axes, limits: Limits) {
  torques = [axes.bottom, axes.top, limits.seat_torque, limits.target_torque]
  for row, torque in Map.of(torques, each => (axes.y(each) / 4, each)) {
    label = "{torque.to_int(:half_even)}".pad_start(label_columns - 1)
    words.put(edit frame, 0, row, label, guide_style)
  }

  frame.put(2, frame.rows - 1, "Nm", guide_style)
}

fn label_angles(
  edit frame: Frame,
  axes: Axes,
  limits: Limits,
  earlier: Rundown,
  samples: [Sample],
  rise: [Sample],
) {
  require samples.size > 0

  (row, seat) = (frame.rows - 1, rise.first())
  if is_drawn_backward(limits, samples) {
    back = -curve.net_turn(samples)
    return words.put(edit frame, label_columns, row, "◀ {whole_degrees(back)} backward", Style {})
  }

  rundown = "rundown {whole_degrees(rundown_figure(limits, earlier, samples, seat))}"
  seated_at = seat?.angle else return words.put(edit frame, label_columns, row, rundown, Style {})
  risen = "rise {whole_degrees(curve.rise_angle(rise, limits.max_fall))}"

  // The mark has to be under the seat, so it's left out if the figures have no room around it.
  seat_column = axes.x(seated_at) / 2
  marked = rundown.pad_end(seat_column) + "▲ seat, {risen}"
  has_room =
    rundown.char_count() < seat_column and label_columns + marked.char_count() <= frame.columns
  figures = if has_room { marked } else { "{rundown}, {risen}" }
  words.put(edit frame, label_columns, row, figures, Style {})
}

// A run that changes direction doesn't carry on from earlier pulls, so it shows its own angle.
fn rundown_figure(limits: Limits, earlier: Rundown, samples: [Sample], seat: Sample?) -> Degrees {
  require samples.size > 0

  own = (seat?.angle else curve.furthest_angle(samples)) - samples[0].angle
  changes_direction =
    shape.is_backward_run(limits, samples) and curve.turn(samples) > limits.rehit_angle
  if changes_direction { own } else { earlier.turned + own }
}

fn whole_degrees(angle: Degrees) -> Text { "{angle.to_int(:half_even)}°" }
