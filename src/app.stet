// The state of the interface. It's only a display, so nothing that a viewer does changes a verdict.
import ./follower { Link }
import ./plan { Plan }
import ./station { Station }

pub data App { station: Station, link: Link = :catching_up }

pub fn App.new(take plan: Plan) -> App { App { station: Station.new(plan) } }

// What the banner tells the line about the car.
pub type Status =
  | feed_lost(reason: Text)
  | catching_up
  | no_car
  | on_hold(reason: Text)
  | rework
  | in_progress
  | complete

pub fn App.status(self) -> Status {
  claim (result is :complete) == (@link is :live and @station.is_complete())

  match @link {
    :lost(reason) => return :feed_lost(reason)
    :catching_up => return :catching_up
    :live => {}
  }

  car = @station.car else return :no_car
  if car.hold is some(reason) { return :on_hold(reason) }
  if @station.is_complete() { return :complete }
  if car.bolts.any(bolt => bolt.needs_rework()) { :rework } else { :in_progress }
}
