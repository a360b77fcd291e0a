// The state of the interface. It's only a display, so nothing that a viewer does changes a verdict.
import ./follower { Link }
import ./plan { Plan }
import ./shown_curve { ShownCurve }
import ./station { Station }

pub table Page | key: Char | title: Str {
  station      | '1'       | "Station"
  trends       | '2'       | "Trends"
  unfinished   | '3'       | "Unfinished"
  cars         | '4'       | "Cars"
}

pub data App {
  station: Station,
  link: Link = :catching_up,
  page: Page = :station,
  bolt_pick: BoltPick? = none,
  picked_trend: Size = 0,
  browser: Browser = Browser {},
}

// Where a viewer has got to on a page that lists cars.
pub data Browser {
  // The feed that the pick was made in.
  feed_number: Int = 0,
  picked_car: Text? = none,
  // There's one of these while that car's record is open. It's a position in the record.
  picked_run: Size? = none,
  // What has been typed, if a search has begun.
  search: Text? = none,
}

// Says whether typed characters go to the search.
pub fn Browser.is_typing(self) -> Bool { @search is not none and @picked_run is none }

// Replacing the feed ends a pick and closes its record, even if the new feed has the same car.
pub fn App.current_browser(self) -> Browser {
  if @browser.feed_number == @station.feed_number { return @browser }
  Browser { feed_number: @station.feed_number, search: @browser.search }
}

pub fn App.turn_to(edit self, page: Page) { (@page, @browser) = (page, Browser {}) }

// A bolt that a viewer has picked, to see its last curve. The choice lapses when the wrench next
// starts, so that a screen that's left alone goes back to the newest curve.
pub data BoltPick { bolt: Size, runs_started: Int }

pub fn App.new(take plan: Plan) -> App { App { station: Station.new(plan) } }

pub fn App.picked_bolt(self) -> Size? {
  pick = try @bolt_pick
  if pick.runs_started == @station.runs_started { pick.bolt } else { none }
}

pub fn App.shown_curve(self) -> ShownCurve { shown_curve.choose(@station, @picked_bolt()) }

// Moves the pick by this many bolts, and goes around at the ends.
pub fn App.pick_next(edit self, step: Int) {
  bolt = if @shown_curve().bolt() is some(from) {
    (from + step).floor_mod(@station.plan.bolts.size)
  } else {
    0
  }

  @bolt_pick = BoltPick { bolt, runs_started: @station.runs_started }
}

// What the banner tells the line about the car.
pub type Status =
  | feed_lost(reason: Text)
  | catching_up
  | no_car
  | on_hold(reason: Text)
  | rework
  | in_progress
  | complete

// Says whether this is the status to show.
pub spec fn is_true_of(status: Status, link: Link, station: Station) -> Bool {
  if link is :lost(reason) { return status == :feed_lost(reason) }
  if link is :catching_up { return status is :catching_up }
  car = station.car else return status is :no_car
  if car.hold is some(reason) { return status == :on_hold(reason) }
  if any bolt in car.bolts { bolt.state is :loose(_) | :failed(_) } { return status is :rework }
  if station.run is not none or any bolt in car.bolts { bolt.state is :untouched(_) } {
    return status is :in_progress
  }

  if link is :live { status is :complete } else { status is :catching_up }
}

pub fn App.status(self) -> Status {
  claim (result is :complete) == (@link is :live and @station.is_complete())
  claim is_true_of(result, @link, @station)

  match @link {
    :lost(reason) => return :feed_lost(reason)
    :catching_up => return :catching_up
    :mid_line | :live => {}
  }

  car = @station.car else return :no_car
  if car.hold is some(reason) { return :on_hold(reason) }

  // Half a line may be the start of a loosening, or of the next car.
  if @station.is_complete() {
    return if @link is :live { :complete } else { :catching_up }
  }

  if car.bolts.any(bolt => bolt.needs_rework()) { :rework } else { :in_progress }
}
