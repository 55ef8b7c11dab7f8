// Steps that the page's tests share. Places are in the stage's millimeters.
import test_tabs { BrowserTab, TestColor, css, open_blank_tab, wait }
import ./motion/vector { Vector }

pub fn open_kitchen(has_touch_screen: Bool = false) -> BrowserTab {
  tab = open_blank_tab()
  if has_touch_screen { tab.add_touch_screen() }
  tab.visit("/")
  tab.set_frame_rate(10)
  wait(200ms)
  tab
}

pub fn scale(tab: BrowserTab) -> F64 { tab.bounding_box(css("canvas")).width / 480.0 }

pub fn point(tab: BrowserTab, x: F64, y: F64) {
  tab.point_at(css("canvas"), x * scale(tab), y * scale(tab))
}

pub fn color(tab: BrowserTab, x: F64, y: F64) -> TestColor {
  tab.color_at(css("canvas"), x * scale(tab), y * scale(tab))
}

pub fn is_raw_dough(tab: BrowserTab, x: F64, y: F64) -> Bool { color(tab, x, y).g > 175 }

pub fn tap(tab: BrowserTab, x: F64, y: F64) {
  point(tab, x, y)
  tab.pointer_down()
  tab.pointer_up()
  wait(300ms)
}

// Pats twice around the ball, which makes a round about 18 cm wide.
pub fn pat_out(tab: BrowserTab) {
  for pat in 0..14 {
    (angle, radius) = (F64(pat) * 2.4, 26.0 + 2.0 * F64(pat))
    tap(tab, 240.0 + radius * angle.cos(), 200.0 + radius * angle.sin())
    wait(500ms)
  }
}

// Flours a round all over, or else from its top down to about `bottom`. Its middle is at 200.
pub fn flour(tab: BrowserTab, bottom: Int = 325) {
  tab.click("Flour")
  for y in 100..bottom by 25 {
    point(tab, 120.0, F64(y))
    tab.pointer_down()
    point(tab, 360.0, F64(y))
    tab.pointer_up()
  }
}

// A move is played in the next frame, so this waits for one.
pub fn meter(tab: BrowserTab, label: Str) -> Int {
  wait(100ms)
  text =
    tab.texts(css(".meter")).first_where(row => row.starts_with(label)) else panic("no such meter")
  text.replace(label, "").replace("%", "").trim().to_int() else panic("the meter has no figure")
}

pub fn thickness_figures(tab: BrowserTab) -> List<Text> { tab.texts(css(".thickness dd")) }

pub fn step(tab: BrowserTab) -> Text {
  wait(100ms)
  tab.texts(css("[aria-current=step]")).join(",")
}

// Waits with as few frames as the page can keep time by.
pub fn pass(tab: BrowserTab, time: Duration) {
  tab.set_frame_rate(4)
  wait(time)
  tab.set_frame_rate(10)
  wait(300ms)
}

pub fn slap(tab: BrowserTab) {
  tab.click("Lift it to the oven")
  pass(tab, 1s)
  tab.click("Slap it on the wall")
  wait(100ms)
}

pub fn doneness(tab: BrowserTab) -> List<Text> { tab.texts(css(".doneness dd")) }

// How far the page has been scrolled, in pixels.
pub fn scroll_of(tab: BrowserTab) -> F64 { -tab.bounding_box(css("html")).y }

pub fn scroll_to(tab: BrowserTab, top: F64) {
  tab.scroll_by(css("html"), 0.0, top - scroll_of(tab))
}

// In pixels, from the window's top left corner.
pub fn middle_of(tab: BrowserTab, target: Str) -> Vector {
  box = tab.bounding_box(target)
  Vector(box.x + box.width / 2.0, box.y + box.height / 2.0)
}

pub fn is_menu_open(tab: BrowserTab) -> Bool { tab.count(css("dialog")) > 0 }

pub type Pointer = mouse | finger

// Clicks or taps a point of the window, whatever has come to be there.
pub fn press_at(tab: BrowserTab, pointer: Pointer, spot: Vector) {
  target = css(if is_menu_open(tab) { "dialog" } else { "html" })
  box = tab.bounding_box(target)
  if pointer == :finger {
    tab.finger_down(target, spot.x - box.x, spot.y - box.y)
    tab.finger_up()
  } else {
    tab.point_at(target, spot.x - box.x, spot.y - box.y)
    tab.pointer_down()
    tab.pointer_up()
  }
}

pub fn press_twice_at(tab: BrowserTab, pointer: Pointer, spot: Vector, gap: Duration = 150ms) {
  press_at(tab, pointer, spot)
  wait(gap)
  press_at(tab, pointer, spot)
}
