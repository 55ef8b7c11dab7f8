import ../kitchen/baker { count_stuck, floured, patted, slapped_by_button, swung, tap }
import ./skin { Skin }

fn channel(image: Image, place: Vector, offset: Int) -> Int {
  x = (place.x * pixels_per_mm).to_int_clamped() - image.left
  y = (place.y * pixels_per_mm).to_int_clamped() - image.top
  image.pixels[(y * image.width + x) * 4 + offset]
}

fn green(image: Image, place: Vector) -> Int { channel(image, place, 1) }

test "a ball is painted with no gaps between its patches, and nothing around it" {
  image = Picture(Naan(), Look()).image
  for y in -104..104 {
    for x in -104..104 {
      offset = Vector(F64(x), F64(y)) / 2.0
      opacity = channel(image, Vector(240.0, 200.0) + offset, 3)
      if offset.length() < 52.0 { expect opacity == 255 }
      if offset.length() > 53.0 { expect opacity == 0 }
    }
  }
}

test "every fingerprint is dark on a bread that's mostly pale" {
  set_time_limit(120s)
  prints = [0, 400, 460, 1050, 1130]
  var game = patted()
  for index in prints {
    tap(edit game, :fingertip, game.naan.sheet.patch(index).middle())
  }

  game = slapped_by_button(swung(game))
  game.advance(20.0)

  baked = Picture(game.naan, Look { ..Look(), skin: Skin.blistered(game.naan) })
  expect baked.prints.map(mark => mark.place) == prints.map(i => game.naan.sheet.patch(i).middle())

  image = baked.image
  for index in prints {
    expect green(image, game.naan.sheet.patch(index).middle()) < 90
  }

  expect game.naan.sheet.points.count(point => green(image, point) > 150) > mesh.disc.size * 2 / 3
}

test "a bread that has left the stage still makes an image" {
  var naan = Naan()
  naan.sheet.move_by(Vector(each(-900.0, 0.0, 900.0), each(-900.0, 900.0)))
  image = Picture(naan, Look()).image
  expect image.height == 1 and image.pixels.size == 4 * image.width
}

test "a flap that has peeled casts a wide shadow and darkens its crease, and the rest doesn't" {
  set_time_limit(120s)
  var game = slapped_by_button(swung(floured(patted(), bottom: 150)))
  expect Picture(game.naan, Look()).shadow.is_empty()
  while count_stuck(game) > 2150 { game.advance(0.1) }
  game.advance(0.3)
  peeled = Picture(game.naan, Look())
  (bread, shadow) = (bounds_of(peeled.outline), bounds_of(peeled.shadow))
  expect shadow.top < bread.top - 10.0 and shadow.bottom == bread.bottom

  flat = Picture(Naan { ..game.naan, curls: Naan().curls }, Look())
  inside = curled_places(game.naan)[..mesh.point_on(19, 0)]
  creased = inside.filter(point => {
    0 < green(peeled.image, point) < green(flat.image, point) - 60
  })

  expect creased.size > 20 and creased.all(point => point.y < bread.middle().y)
}
