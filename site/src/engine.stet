// The part of the page that runs as Wasm, where it's about three times as fast: the kitchen, and
// the bread's pixels. Its state stays there, and each frame copies out a report and a picture.
import ./crust/picture { Picture }
import ./crust/shading { Look }
import ./crust/skin { Skin }
import ./kitchen/kitchen { Cue, Kitchen, Move }
import ./kitchen/report { Report }

pub unique type Engine { kitchen: Kitchen, look: Look }

export fn Engine.new() -> Engine { Engine { kitchen: Kitchen(), look: Look() } }

export fn Engine.play(edit self, moves: [Move], seconds: F64) -> Report {
  for move in moves { @kitchen.make(move) }
  @kitchen.advance(seconds)
  Report.on(@kitchen)
}

export fn Engine.take_cues(edit self) -> List<Cue> { @kitchen.take_cues() }

export fn Engine.picture(edit self, shows_map: Bool, is_buttered: Bool) -> Picture {
  @look.shows_map = shows_map
  @look.is_buttered = is_buttered
  if @kitchen.scene is :bench(_) | :swing(_) {
    @look.skin = Skin.smooth()
  } else if @look.skin.is_smooth() {
    @look.skin = Skin.blistered(@kitchen.naan)
  }

  Picture(@kitchen.naan, @look)
}
