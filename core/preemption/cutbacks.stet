// How far along a plan each kind of victim may be chosen, once rehearsals have cut it back.

// No claim may start on that kind once `end` victims have been chosen. It's cut back in steps that
// double, so that a long line takes few rehearsals.
pub data Cutback { end: Int = Int.max_value(), step: Int = 1 }

pub fn Cutback.cut_to(edit self, at_most: Int) {
  @end = min(@end - @step, at_most)
  @step *= 2
}

pub data Cutbacks {
  transfers: Cutback = Cutback {},
  by_resource: Cutback = Cutback {},
  transfers_by_resource: Cutback = Cutback {},
}

pub fn Cutbacks.are_any(self) -> Bool { self != Cutbacks {} }

pub fn Cutbacks.allow(self, is_transfer: Bool, by_resource: Bool, chosen: Size) -> Bool {
  (not is_transfer or chosen < @transfers.end)
    and (not by_resource or chosen < @by_resource.end)
    and (not (is_transfer and by_resource) or chosen < @transfers_by_resource.end)
}
