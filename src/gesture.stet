// What the user is in the middle of, by pointer or by keys.

import ./appointment { Appointment }
import ./change { Change }
import ./keys { Carry }
import ./pointer/drag { Drag, Press }

// A drag has its own copy of its appointment, which may leave the caller's list when a page turns.
pub type Gesture = idle | pressed(Press) | dragging(Drag) | carrying(Carry)

pub fn Gesture.change(self) -> Change? {
  match self {
    :idle | :pressed(_) => none
    :dragging(drag) => drag.change
    :carrying(carry) => carry.change
  }
}

// Returns the appointment that's in hand, as it was grabbed.
pub fn Gesture.held(self) -> Appointment? {
  match self {
    :idle => none
    :pressed(press) => press.grab.held.original()
    :dragging(drag) => drag.grab.held.original()
    :carrying(carry) => carry.change.original
  }
}

// The pointer goes by its grip, since an edge that's still where it was has the action move too.
pub fn Gesture.is_move(self) -> Bool {
  match self {
    :idle => false
    :pressed(press) => press.grab.held is :appointment(_, :body)
    :dragging(drag) => drag.grab.held is :appointment(_, :body)
    :carrying(carry) => carry.change.action == :move
  }
}
