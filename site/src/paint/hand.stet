// The baker's hand, which reaches down into the oven with the dough in its fingers.
import browser
import ../motion/vector { Vector }
import ./pen { Pen, stroke, trace_line }

const skin = "#b97a4e"
const crease = "#7d4a2c"

// Each finger's knuckle, joint and tip, measured from the pinch.
const fingers = [
  [Vector(24.0, -24.0), Vector(24.0, -10.0), Vector(19.0, 0.0)],
  [Vector(14.0, -27.0), Vector(14.0, -7.0), Vector(10.0, 9.0)],
  [Vector(3.0, -29.0), Vector(2.0, -7.0), Vector(0.0, 13.0)],
  [Vector(-8.0, -30.0), Vector(-11.0, -10.0), Vector(-10.0, 9.0)],
]

pub fn draw(pen: Pen, pinch: Vector) {
  pen.save()
  pen.translate(pinch.x, pinch.y)
  draw_finger(pen, [Vector(0.0, -48.0), Vector(-20.0, -30.0), Vector(-21.0, -11.0)])
  for finger in fingers { draw_finger(pen, finger) }
  trace_line(pen, [
    Vector(-4.0, -27.0), Vector(20.0, -24.0), Vector(22.0, -52.0), Vector(5.0, -55.0),
  ])
  pen.close_path()
  stroke(pen, 21.0, skin)
  trace_line(pen, [Vector(11.0, -42.0), Vector(89.0, -358.0)])
  stroke(pen, 35.0, skin)

  // These are two bangles.
  for y in [-52.0, -57.0] {
    pen.begin_path()
    pen.ellipse(16.0 - (y + 62.0) / 4.0, y, 19, 5, 0.24, 0, 3.14)
    stroke(pen, 2.4, "#f2c04e")
  }

  pen.restore()
}

fn draw_finger(pen: Pen, joints: [Vector]) {
  trace_line(pen, joints)
  stroke(pen, 12.0, crease)
  stroke(pen, 10.4, skin)
  trace_line(pen, [joints[2].toward(joints[1], 0.15), joints[2]])
  stroke(pen, 6.0, "#dba583")
}
