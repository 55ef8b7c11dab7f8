// How loose dough curls away from the wall. Only the picture goes by this.
part of oven

fn Oven.curl(self, edit naan: Naan) {
  if @stuck.has(false) or naan.has_curled() { naan.curls = @curled(naan.curls) }
}

// A loose patch stands a little further out than its neighbors, so a long flap curls the most.
fn Oven.curled(self, curls: [F64]) -> List<F64> {
  mesh.at_points(i => if @stuck[i] { 0.0 } else { 0.92 * mesh.patches[i].mean_of(curls) + 2.2 })
}
