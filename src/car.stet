// The bolts of one car, and how each run of the wrench changes them.
must only panic explicitly

import ./rundown { Rundown }
import ./shape { Shape }

pub type Bolt =
  | waiting
  // It has been worked on, and is free to be tightened. The next run carries on from this rundown.
  | loose(Rundown)
  | passed
  // It has to be loosened before it can pass.
  | failed(Shape)

// Says whether the bolt has been tightened, well or badly, since it was last loosened.
pub fn Bolt.is_tight(self) -> Bool { self is :passed | :failed(_) }

pub fn Bolt.needs_rework(self) -> Bool { self is :loose(_) | :failed(_) }

pub fn Bolt.rundown(self) -> Rundown {
  claim if self is :loose(so_far) {
    result == so_far
  } else {
    result.turned == 0 and result.first_drag is none
  }

  if self is :loose(so_far) { so_far } else { Rundown {} }
}

table bolt_after(bolt: Bolt, whole: Rundown, shape: Shape) -> Bolt {
  _                     | _ | :loosened               => :loose(Rundown {})
  _                     | _ | :idle                   => bolt
  :waiting or :loose(_) | _ | :good                   => :passed
  :waiting or :loose(_) | _ | :unseated               => :loose(whole)
  :passed               | _ | :good or :already_tight => bolt
  // Hitting a bad joint again mustn't hide what was wrong with it.
  :failed(_)            | _ | :good or :already_tight or :overturned or :unseated => bolt
  _                     | _ | _                       => :failed(shape)
}

pub type Car {
  pub readonly id: Text,
  // There's one for each bolt in the plan, in the same order.
  pub readonly bolts: List<Bolt>,
  // Why the station can't vouch for this car, if it has lost track of what was done to it.
  pub readonly hold: Text? = none,
}

pub fn Car.new(id: Str, required: Size) -> Car {
  claim result.bolts.size == required and result.accepted() == 0

  Car { id, bolts: List.filled(required, Bolt.waiting) }
}

pub fn Car.accepted(self) -> Size { @bolts.count(bolt => bolt is :passed) }

pub fn Car.is_complete(self) -> Bool {
  claim result == (@hold is none and every bolt in @bolts { bolt is :passed })

  @hold is none and @accepted() == @bolts.size
}

// Records a run on one bolt. Returns the shape to report, which is a second hit if the curve was
// good but the bolt was known to be tight. If the run leaves the bolt unseated, it keeps `whole`.
pub fn Car.record(edit self, bolt: Size, shape: Shape, whole: Rundown) -> Shape {
  require bolt < @bolts.size

  claim @id == old @id and @hold == old @hold and @bolts.size == old @bolts.size
  claim every other in 0..@bolts.size { other == bolt or @bolts[other] == (old @bolts)[other] }

  // The count goes up only for a good curve on a free bolt, and then by one.
  claim if shape is :good and (old @bolts)[bolt] is :waiting | :loose(_) {
    @bolts[bolt] is :passed and @accepted() == old @accepted() + 1
  } else {
    @accepted() <= old @accepted()
  }

  // A pass survives nothing but a harmless run.
  claim if @bolts[bolt] is :passed { shape is :good | :idle | :already_tight }
  claim if shape is :loosened and (old @bolts)[bolt] is :passed {
    @accepted() == old @accepted() - 1
  }

  // A bad joint stays bad until it's loosened.
  claim if (old @bolts)[bolt] is :failed(_) and shape is not :loosened {
    @bolts[bolt] is :failed(_)
  }

  was_tight = @bolts[bolt].is_tight()
  @bolts[bolt] = bolt_after(@bolts[bolt], whole, shape)
  if was_tight and shape is :good { :already_tight } else { shape }
}

// The first reason is kept, since it says where the trouble began.
pub fn Car.put_on_hold(edit self, reason: Str) {
  claim @hold is not none and @id == old @id and @bolts == old @bolts

  if @hold is none { @hold = reason }
}
