// A hold keeps the drill biting while the pointer or B is down. The two hold independently, and
// `end` has everything that ends either one.
import ./picture/view { View }

// A narrow picture slides along with the rig, and makes way for a panel that grows. So a pointer
// that's down goes by the view that it pressed, which keeps its aim on the same ground.
pub data Press { pointer_id: Int, is_mouse: Bool, view: View }

// A pointer that's `stopped` is still down and still aims, but has to press afresh to bite.
type PointerHold = up | holding(Press) | stopped(Press)

// B's hold is usually just the key's repeats, each of which orders a bite. It's `kept_up` by the
// page once they've been cut off. Once it's `stopped`, they count for nothing until a fresh press.
type KeyHold = up | repeating | kept_up | stopped

var pointer = PointerHold.up
var bite_key = KeyHold.up

pub type Cause = pointer_let_go | menu_opened | bite_key_let_go | other_key | window_left | stop

pub fn end(cause: Cause) {
  match cause {
    :pointer_let_go => @pointer = :up

    // The browser's menu may swallow a mouse's release. A finger calls for a menu just by holding
    // still, so its hold goes on.
    :menu_opened => if press()?.is_mouse == true { @pointer = :up }

    // A key that's let go in another window is never reported, so leaving counts as letting go.
    :bite_key_let_go | :other_key | :window_left => if @bite_key != :stopped { @bite_key = :up }
    :stop => {
      if press() is some(held) { @pointer = :stopped(held) }
      @bite_key = :stopped
    }
  }
}

pub fn begin_by_pointer(held: Press) { @pointer = :holding(held) }

pub fn begin_by_key(is_repeat: Bool) {
  if not is_repeat or @bite_key != :stopped { @bite_key = :repeating }
}

// This is for a key that cuts off B's repeats, but mustn't end its hold.
pub fn keep_up_key() {
  if @bite_key == :repeating { @bite_key = :kept_up }
}

// The pointer that's down, if there is one.
pub fn press() -> Press? {
  if @pointer is :holding(held) | :stopped(held) { held } else { none }
}

pub fn counts_repeats() -> Bool { @bite_key == :repeating }

// Whether a hold orders the next bite with no event to ask for it. A pointer that has been dragged
// off the ground waits until it's back.
pub fn wants_bite(is_pointing_at_ground: Bool) -> Bool {
  @bite_key == :kept_up or (@pointer is :holding(_) and is_pointing_at_ground)
}
