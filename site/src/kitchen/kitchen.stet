// The whole game, apart from the page: one bread, and the scene that it has reached.
import ../motion/sheet { tick_seconds, ticks_per_second }
import ../motion/vector { Vector }
import ../rules/dough { keeps_shares }
import ../rules/slap { Force, Slap, button_force }
import ../rules/verdict { Tasting, Verdict, judge }
import ./bench { Bench }
import ./landing { landing_degrees }
import ./naan { Naan }
import ./oven {
  Oven, has_just_been_slapped, has_peeled, is_in_coals, is_same_but_for_palm, peels_by_load,
  steams_where_allowed, sticks_by_palm,
}
import ./plate { Spot }
import ./swing { Swing }
import ./touches { Tool }

// What a person can do. `cancel` ends a gesture without doing what letting go would have done.
pub type Move =
  | press(tool: Tool, place: Vector)
  | drag(Vector)
  | release
  | cancel
  | rest
  | lift
  | slap
  | take_out
  | put_back
  | start_over

// Something that has just happened, for the page to mark with a sound or a puff.
pub type Cue = touch(tool: Tool, place: Vector) | slap | press_on | fall

pub type Scene = bench(Bench) | swing(Swing) | oven(Oven) | plate(Verdict, Spot)

// A bread is lost from the moment that no patch of it is on the wall.
spec fn is_lost(scene: Scene) -> Bool {
  match scene {
    :bench(_) | :swing(_) => false
    :oven(oven) => every is_stuck in oven.stuck { not is_stuck }
    :plate(served, _) => served == :fallen
  }
}

spec fn slap_in(scene: Scene) -> Slap? {
  match scene {
    :bench(_) | :swing(_) => none
    :oven(oven) => oven.slap
    :plate(_, spot) => spot.oven.slap
  }
}

// The oven that the bread is in, or was taken from.
spec fn oven_in(scene: Scene) -> Oven? {
  match scene {
    :bench(_) | :swing(_) => none
    :oven(oven) => oven
    :plate(_, spot) => spot.oven
  }
}

pub type Kitchen {
  pub readonly naan: Naan,
  pub readonly scene: Scene,
  // Time that has passed, but doesn't yet make up a tick.
  spare_seconds: F64 = 0.0,
  cues: List<Cue> = [],
  // What's left of the reading pause, the second in which to read a verdict that came by itself.
  reading_ticks: Size = 0,
}
  // Through a whole game, each patch has the share that it has in a fresh ball.
  claim keeps_shares(Naan().dough.patches, @naan.dough.patches)
  // Nothing blisters before it has reached the oven.
  claim if @scene is :bench(_) | :swing(_) {
    every piece in @naan.dough.patches { piece.steam == 0 }
  }
  // Nothing rescues a lost bread. A baker can only go back to the bench, with new dough.
  claim every method {
    if is_lost(old @scene) { is_lost(@scene) or @scene is :bench(_) }
  }
  // It's always served charred all over.
  claim if @scene is :plate(:fallen, _) { Tasting.of(@naan.dough).charred == 100 }
  // No other bread keeps the baker waiting.
  claim @reading_ticks == 0 or @scene is :plate(:fallen, _)
  // A bread is served as lost exactly when nothing of it was left on the wall.
  claim if @scene is :plate(served, spot) { (served == :fallen) == spot.oven.has_fallen() }
  // A patch that has peeled never sticks again, even by way of the plate.
  claim every method {
    if oven_in(old @scene) is some(before) and oven_in(@scene) is some(after) {
      every i in 0..after.stuck.size {
        if has_peeled(before, i) { has_peeled(after, i) }
      }
    }
  }
  // The seconds never start again for the same bread.
  claim every method {
    if oven_in(old @scene) is some(before) and @scene is not :bench(_) {
      oven_in(@scene) is some(after) and after.seconds() >= before.seconds()
    }
  }
  // Waiting on the plate changes nothing in the bread, or in how it will go back. No seconds pass.
  claim every method except [make, put_back] {
    if old @scene is :plate(_, _) {
      identical(@scene, old @scene)
        and identical(@naan.dough, old @naan.dough)
        and identical(@naan.prints, old @naan.prints)
    }
  }
  // The slap is remembered just as it was, in the oven and on the plate.
  claim every method {
    if slap_in(old @scene) is some(slapped) { slap_in(@scene) == slapped or @scene is :bench(_) }
  }
  // The verdict on the plate always fits the figures that are shown beside it.
  claim if @scene is :plate(served, spot) and served != :fallen {
    served == judge(Tasting.of(@naan.dough), @naan.prints.size, false, spot.oven.slap)
  }

pub fn Kitchen.new() -> Kitchen { Kitchen { naan: Naan(), scene: :bench(Bench()) } }

pub fn Kitchen.take_cues(edit self) -> List<Cue> { replace(edit @cues, []) }

pub fn Kitchen.is_in_reading_pause(self) -> Bool { @reading_ticks > 0 }

// Ticks are all the same length, so the dough behaves alike at any frame rate.
pub fn Kitchen.advance(edit self, seconds: F64) {
  @spare_seconds += seconds

  // Rounding to the nearest tick keeps a 60 Hz screen from stuttering between none and two.
  while @spare_seconds > tick_seconds / 2.0 {
    @spare_seconds -= tick_seconds
    @tick()
  }
}

fn Kitchen.tick(edit self) {
  // Only a lost bread reaches the plate by itself.
  claim if @scene is :plate(_, _) { identical(@scene, old @scene) or is_lost(old @scene) }

  // The baker then gets one second to read its verdict, which is 60 ticks.
  claim if old @scene is :oven(_) and @scene is :plate(_, _) {
    @reading_ticks == 60
  } else {
    @reading_ticks == max(old @reading_ticks - 1, 0)
  }

  // Until it's lost, it stays in the oven, where a patch peels only when its load exceeds its grip.
  claim if old @scene is :oven(before) and not is_lost(old @scene) {
    @scene is :oven(after) and peels_by_load(before, after, @naan)
  }

  // There it gains steam exactly where its thickness, moisture and heat allow.
  claim if @scene is :oven(after) { steams_where_allowed(old @naan, @naan, after) }

  // No tick leaves the dough longer than the wall can take. On the plate it only slides.
  claim @scene is :plate(_, _) or not (@naan.sheet.length() > 314.0)

  match edit @scene {
    :bench(bench) => bench.tick(edit @naan)
    :swing(swing) => swing.tick(edit @naan)
    :oven(oven) if oven.has_fallen() and is_in_coals(@naan) => {
      @take_out()
      @reading_ticks = ticks_per_second
    }
    :oven(oven) => oven.tick(edit @naan)
    :plate(_, _) => {
      @naan.drift_to_middle()
      @reading_ticks = max(@reading_ticks - 1, 0)
    }
  }
}

pub fn Kitchen.make(edit self, move: Move) {
  // Once a bread has been slapped on, no move decides whether it's lost.
  claim if old @scene is :oven(_) | :plate(_, _) and move is not :start_over {
    is_lost(@scene) == is_lost(old @scene)
  }

  // In the oven, any other move can only press on dough that missed, and is heard exactly when it
  // does. It doesn't move, thin, print, wet or flour the dough.
  claim if old @scene is :oven(before) and move is not :start_over | :take_out {
    @scene is :oven(after)
      and sticks_by_palm(before, after, @naan.sheet, move)
      and identical(self, Kitchen { ..old self, scene: @scene, cues: @cues })
      and if after.stuck == before.stuck {
        identical(@cues, old @cues)
      } else {
        identical(@cues, old @cues + [Cue.press_on])
      }
  }

  // Letting go slaps with the force shown, and the main button with 50. Nothing else slaps.
  claim if old @scene is :swing(swing) {
    if move is :slap or swing.is_let_go_by(move) {
      spec force = if move is :slap { 50 } else { swing.force() }
      @scene is :oven(oven)
        and oven.slap == Slap {
          force,
          degrees: landing_degrees(old @naan.sheet, force),
          was_let_go: move is :release,
        }
        and has_just_been_slapped(oven)
        and identical(@naan.dough, old @naan.dough)
    } else {
      @scene is :swing(_) | :bench(_)
    }
  }

  // It can always be taken out, and while any of it holds, it's judged just as it is.
  spec is_taken_out = old @scene is :oven(_) and move is :take_out
  claim if is_taken_out { @scene is :plate(_, _) }
  claim if is_taken_out and not is_lost(old @scene) {
    identical(@naan.dough, old @naan.dough)
      and @scene is :plate(served, spot)
      and served == judge(Tasting.of(@naan.dough), old @naan.prints.size, false, spot.oven.slap)
  }

  // It keeps its fingerprints, and the plate remembers just how it hung.
  claim if old @scene is :oven(oven) and move is :take_out {
    @scene is :plate(_, spot)
      and is_same_but_for_palm(oven, spot.oven)
      and identical(spot.sheet, old @naan.sheet)
      and identical(spot.curls, old @naan.curls)
      and identical(@naan.prints, old @naan.prints)
  }

  // Unless it's lost, it can always be put back, in silence and just as it hung. Nothing else but
  // new dough does anything on the plate.
  claim if old @scene is :plate(_, spot) and move is not :start_over {
    if move is :put_back and not is_lost(old @scene) {
      @scene is :oven(oven)
        and identical(oven, spot.oven)
        and identical(@naan, Naan { ..old @naan, sheet: spot.sheet, curls: spot.curls })
        and identical(@cues, old @cues)
    } else {
      identical(self, old self)
    }
  }

  // No move begins a reading pause, and only new dough cuts it short.
  claim @reading_ticks == if move is :start_over { 0 } else { old @reading_ticks }

  if move is :start_over { self = Kitchen() }
  match edit @scene {
    :bench(_) if move is :lift => @scene = :swing(Swing(@naan))
    :bench(bench) => {
      bench.make(edit @naan, move)
      @cues.append(replace(edit bench.cues, []))
    }
    :swing(_) if move is :slap => @slap_on(button_force, was_let_go: false)
    :swing(swing) if swing.is_let_go_by(move) => {
      force = swing.force()
      @slap_on(force, was_let_go: true)
    }
    :swing(swing) => swing.make(move)
    :oven(_) if move is :take_out => @take_out()
    :oven(oven) => if oven.make(@naan.sheet, move) { @cues.push(:press_on) }
    :plate(served, _) if move is :put_back and served != :fallen => @put_back()
    :plate(_, _) => return
  }
}

fn Kitchen.slap_on(edit self, force: Force, was_let_go: Bool) {
  require @scene is :swing(_)

  @scene = :oven(Oven(edit @naan, force, was_let_go))
  @cues.push(:slap)
}

// This is the only way to the plate, whether the baker asks for the bread or its fall has ended.
fn Kitchen.take_out(edit self) {
  :oven(oven) = @scene else panic("the bread isn't in the oven")
  (has_fallen, spot) = (oven.has_fallen(), Spot(oven, @naan))
  @scene = :plate(plate.serve(edit @naan, has_fallen, spot.oven.slap), spot)
  if has_fallen { @cues.push(:fall) }
}

fn Kitchen.put_back(edit self) {
  require @scene is :plate(served, _) and served != :fallen

  :plate(_, spot) = @scene else panic("the bread isn't on the plate")
  @naan.sheet = spot.sheet
  @naan.curls = spot.curls
  @scene = :oven(spot.oven)
}
