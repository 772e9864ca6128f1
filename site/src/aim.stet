// Which balloon the pointer or the keyboard is on.
//
// A browser says that the pointer has entered or left a balloon even when it's the balloon that
// moved. So the keyboard's aim only gives way to a pointer that's somewhere new.

data Aim { giver: Int, is_keyboards: Bool }
var aim: Aim? = none

pub live giver = @aim?.giver

// Where in the window the pointer last moved to.
var pointer: (F64, F64)? = none

fn place(event: PointerEvent) -> (F64, F64) { (event.client_x, event.client_y) }

// The page calls this for every move, after the balloon under the pointer has heard it.
pub fn follow_pointer(event: PointerEvent) { @pointer = place(event) }

fn is_held_by_keyboard() -> Bool { @aim?.is_keyboards else false }

pub fn focus(id: Int) { @aim = Aim { giver: id, is_keyboards: true } }

// If the pointer did move, `pointer_move` comes next. A finger that's put down sends no move.
pub fn pointer_enter(id: Int, event: PointerEvent) {
  if event.touch or not is_held_by_keyboard() { @aim = Aim { giver: id, is_keyboards: false } }
}

pub fn pointer_move(id: Int, event: PointerEvent) {
  if @pointer != place(event) { @aim = Aim { giver: id, is_keyboards: false } }
}

pub fn pointer_leave(id: Int, event: PointerEvent) {
  has_moved = event.touch or (@pointer is some(last) and last != place(event))
  if has_moved or not is_held_by_keyboard() { release(id) }
}

// Another balloon may have been aimed at since, as when the pointer and the focus are on two.
pub fn release(id: Int) {
  if @giver == id { clear() }
}

pub fn clear() { @aim = none }
