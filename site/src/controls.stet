// Turns a mouse, a finger or the keyboard into one hand, which presses, drags and lets go.
import ./game
import ./kitchen/stage
import ./motion/vector { Vector }
import ./presses/behind_menu

// In millimeters a second.
const key_speed = 170.0

// Whatever pressed first keeps the hand until it lets go, so a second finger can't snatch it.
type Holder = nobody | keyboard | pointer(id: Int)

var holder = Holder.nobody
var held_arrows = Set<Text>()

// Where the hand is, if it's over the stage.
pub var hand: Vector? = none

pub fn pointer_down(event: PointerEvent) {
  if behind_menu.is_second_half(event) { return }
  if event.button == 0 { press(:pointer(event.id), place_of(event)) }
}

pub fn pointer_move(event: PointerEvent) {
  if @holder == :nobody or @holder == :pointer(event.id) { move_to(place_of(event)) }
}

pub fn pointer_up(event: PointerEvent) { release(:pointer(event.id)) }

pub fn pointer_cancel(event: PointerEvent) {
  if @holder == :pointer(event.id) { drop_everything() }
}

pub fn pointer_leave() {
  if @holder == :nobody { @hand = none }
}

fn place_of(event: PointerEvent) -> Vector {
  Vector(event.x, event.y) * (stage.width / event.width)
}

pub fn key_down(event: KeyEvent) {
  if event.alt or event.ctrl or event.meta { return }
  match event.key {
    "ArrowLeft" | "ArrowRight" | "ArrowUp" | "ArrowDown" => @held_arrows.add(event.key)
    " " => if not event.repeat { press(:keyboard, @hand else stage.middle) }
    else => return
  }

  event.prevent_default()
}

pub fn key_up(event: KeyEvent) {
  @held_arrows.swap_remove(event.key)
  if event.key == " " { release(:keyboard) }
}

pub fn follow_arrows(seconds: F64) {
  if @held_arrows.is_empty() { return }
  heading = Vector(held("ArrowRight") - held("ArrowLeft"), held("ArrowDown") - held("ArrowUp"))
  move_to(stage.inside((@hand else stage.middle) + heading * (key_speed * seconds), 0.0))
}

fn held(arrow: Str) -> F64 {
  if @held_arrows.has(arrow) { 1.0 } else { 0.0 }
}

// Once the stage has lost the focus, it won't hear of anything being let go.
pub fn drop_everything() {
  @holder = :nobody
  @held_arrows = Set<Text>()
  @hand = none
  game.make(:cancel)
}

fn press(presser: Holder, place: Vector) {
  if @holder != :nobody { return }
  @holder = presser
  @hand = place
  game.make(:press(game.tool, place))
}

fn move_to(place: Vector) {
  @hand = place
  if @holder != :nobody { game.make(:drag(place)) }
}

fn release(presser: Holder) {
  if @holder != presser { return }
  @holder = :nobody
  game.make(:release)
}
