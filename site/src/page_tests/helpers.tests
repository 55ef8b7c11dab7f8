// What the page's tests share. An x and a y are in the stage's millimeters, and a spot is in pixels
// from the window's top left corner.
import test_tabs { BrowserTab, TestColor, css, open_blank_tab, wait }
import ../motion/vector { Vector }

pub const main_button = css(".next")

pub fn open_kitchen(has_touch_screen: Bool = false) -> BrowserTab {
  tab = open_blank_tab()
  if has_touch_screen { tab.add_touch_screen() }
  tab.visit("/")
  tab.set_frame_rate(10)
  wait(200ms)
  tab
}

// Waits with as few frames as the page can keep time by, and then for 0.3 seconds more.
pub fn pass(tab: BrowserTab, time: Duration) {
  tab.set_frame_rate(4)
  wait(time)
  tab.set_frame_rate(10)
  wait(300ms)
}

// Reading the page.

// A move is played in the next frame, so this and `meter` wait for one.
pub fn step(tab: BrowserTab) -> Text {
  wait(100ms)
  only_text(tab, "[aria-current=step]")
}

pub fn meter(tab: BrowserTab, label: Str) -> Int {
  wait(100ms)
  text =
    tab.texts(css(".meter")).first_where(row => row.starts_with(label)) else panic("no such meter")
  text.replace(label, "").replace("%", "").trim().to_int() else panic("the meter has no figure")
}

pub fn force(tab: BrowserTab) -> Int {
  tab.texts(css(".force b"))[0].to_int() else panic("the meter has no figure")
}

pub fn degrees(tab: BrowserTab) -> Int {
  tab.texts(css(".figure b"))[0].replace(" °C", "").to_int() else panic("the heat has no figure")
}

pub fn heading(tab: BrowserTab) -> Text { only_text(tab, "h2") }
pub fn advice(tab: BrowserTab) -> Text { only_text(tab, ".advice") }
pub fn thickness_figures(tab: BrowserTab) -> List<Text> { tab.texts(css(".thickness dd")) }
pub fn doneness(tab: BrowserTab) -> List<Text> { tab.texts(css(".doneness dd")) }
pub fn is_menu_open(tab: BrowserTab) -> Bool { tab.count(css("dialog")) > 0 }

fn only_text(tab: BrowserTab, selector: Str) -> Text {
  texts = tab.texts(css(selector))
  expect texts.size == 1
  texts[0]
}

// Reading the picture and the layout.

// In pixels to a millimeter.
pub fn scale(tab: BrowserTab) -> F64 { tab.bounding_box(css("canvas")).width / 480.0 }

pub fn color(tab: BrowserTab, x: F64, y: F64) -> TestColor {
  tab.color_at(css("canvas"), x * scale(tab), y * scale(tab))
}

pub fn is_raw_dough(tab: BrowserTab, x: F64, y: F64) -> Bool { color(tab, x, y).g > 175 }

// The map shows thick dough in blue.
pub fn is_ball_blue(tab: BrowserTab) -> Bool {
  middle = color(tab, 240.0, 200.0)
  middle.b > middle.r + 50
}

// How far down the stage the advice begins, of its 400 millimeters.
pub fn advice_top(tab: BrowserTab) -> F64 {
  picture = tab.bounding_box(css("canvas"))
  400.0 * (tab.bounding_box(css(".advice")).y - picture.y) / picture.height
}

pub fn middle_of(tab: BrowserTab, target: Str) -> Vector {
  box = tab.bounding_box(target)
  Vector(box.x + box.width / 2.0, box.y + box.height / 2.0)
}

// How far the page has been scrolled, in pixels.
pub fn scroll_of(tab: BrowserTab) -> F64 { -tab.bounding_box(css("html")).y }

pub fn scroll_to(tab: BrowserTab, top: F64) {
  tab.scroll_by(css("html"), 0.0, top - scroll_of(tab))
}

// Pressing.

pub type Presser = mouse | finger | enter | space

pub const pointers = [Presser.mouse, Presser.finger]

// A pointer presses whatever has come to be at the spot, and a key whatever has the focus.
pub fn press_down(tab: BrowserTab, presser: Presser, spot: Vector) {
  target = css(if is_menu_open(tab) { "dialog" } else { "html" })
  box = tab.bounding_box(target)
  match presser {
    :mouse => {
      tab.point_at(target, spot.x - box.x, spot.y - box.y)
      tab.pointer_down()
    }
    :finger => tab.finger_down(target, spot.x - box.x, spot.y - box.y)
    :enter | :space => tab.key_down(presser.name)
  }
}

pub fn let_go(tab: BrowserTab, presser: Presser) {
  match presser {
    :mouse => tab.pointer_up()
    :finger => tab.finger_up()
    :enter | :space => tab.key_up(presser.name)
  }
}

pub fn press_at(tab: BrowserTab, presser: Presser, spot: Vector) {
  press_down(tab, presser, spot)
  let_go(tab, presser)
}

pub fn press_twice_at(tab: BrowserTab, presser: Presser, spot: Vector, gap: Duration = 150ms) {
  press_at(tab, presser, spot)
  wait(gap)
  press_at(tab, presser, spot)
}

// A key that's repeating does so every tenth of a second.
pub fn hold(tab: BrowserTab, key: Str, time: Duration, is_repeating: Bool = false) {
  tab.key_down(key)
  for _ in 0..time.ms() / 100 {
    wait(100ms)
    if is_repeating { tab.key_repeat(key) }
  }

  tab.key_up(key)
}

// Making a bread.

pub fn point(tab: BrowserTab, x: F64, y: F64) {
  tab.point_at(css("canvas"), x * scale(tab), y * scale(tab))
}

pub fn tap(tab: BrowserTab, x: F64, y: F64) {
  point(tab, x, y)
  tab.pointer_down()
  tab.pointer_up()
  wait(300ms)
}

// Pats around the ball, in a widening spiral. All 14 pats make a round about 18 cm wide.
pub fn pat_out(tab: BrowserTab, pats: Int = 14) {
  for pat in 0..pats {
    (angle, radius) = (F64(pat) * 2.4, 26.0 + 2.0 * F64(pat))
    tap(tab, 240.0 + radius * angle.cos(), 200.0 + radius * angle.sin())
    wait(500ms)
  }
}

pub fn rest(tab: BrowserTab) {
  tab.click("Rest it")
  pass(tab, 2s)
}

// Strokes a round all over, or else from its top down to about `bottom`. Its middle is at 200.
pub fn cover(tab: BrowserTab, tool: Str, bottom: Int = 325) {
  tab.click(tool)
  for y in 100..bottom by 25 {
    point(tab, 120.0, F64(y))
    tab.pointer_down()
    point(tab, 360.0, F64(y))
    tab.pointer_up()
  }
}

// With Space held, swings by the arrow keys until the force is at least this much.
pub fn swing_by_keys(tab: BrowserTab, wanted: Int) -> Duration {
  var tenths = 0
  while force(tab) < wanted {
    arrow = if (tenths + 2) / 4 % 2 == 0 { "left" } else { "right" }
    hold(tab, arrow, 100ms)
    tenths += 1
  }

  100ms * tenths
}

// Lifts the dough, lets it hang, and slaps it by the main button.
pub fn slap(tab: BrowserTab, hang: Duration = 1s) {
  tab.click("Lift it to the oven")
  pass(tab, hang)
  tab.click("Slap it on the wall")
  wait(100ms)
}

// Lifts a round, and then presses and lets go without swinging.
pub fn fluff(tab: BrowserTab) {
  tab.click("Lift it to the oven")
  pass(tab, 3s)
  tap(tab, 40.0, 200.0)
}

// Waits until a bread on the wall has had this many seconds there.
pub fn bake_until(tab: BrowserTab, seconds: Int) {
  tab.set_frame_rate(4)
  while heading(tab) != "{seconds} s on the wall" { wait(250ms) }
  tab.set_frame_rate(10)
}

pub fn take_out(tab: BrowserTab) {
  tab.click("Take it out")
  expect step(tab) == "Eat"
}

// Serves the dough as it is, just after it has been slapped on.
pub fn serve_raw(tab: BrowserTab) {
  slap(tab)
  take_out(tab)
  wait(100ms)
}

// Serves a round that has only just been slapped on.
pub fn serve_round(tab: BrowserTab) {
  pat_out(tab)
  slap(tab)
  take_out(tab)
}
