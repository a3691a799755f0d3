// A dish, with a record of the cues that it has had. Those and its age decide all of its cells, so
// the record says whether the dish will do for a design that has changed since.
import shading { Vec2 }
import ./design { Cue }
import ./dish { Dish }

pub type Growth { pub readonly dish: Dish, pub readonly had: List<Cue> = [] }

// How far a dish has got: its age, and how many cues it has had.
pub data Progress { steps: Int, cues: Int }

pub fn Growth.new(outline: [Vec2], seed: Int) -> Growth { Growth { dish: Dish(outline, seed) } }

pub fn Growth.progress(self) -> Progress { Progress { steps: @dish.steps, cues: @had.size } }

pub fn Growth.step(edit self) { @dish.step() }

pub fn Growth.apply(edit self, cue: Cue) {
  proved require cue.step == @dish.steps

  @dish.apply(cue.mark)
  @had.push(cue)
}

// Whether a new dish that followed these cues, which are in order, would come to be this one.
pub fn Growth.is_on_course(self, cues: [Cue]) -> Bool {
  @had.size <= cues.size
    and @had == cues[..@had.size]
    and cues[@had.size..].all(cue => cue.step >= @dish.steps)
}
