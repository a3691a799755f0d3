// A dish, with a record of the cues that it has had. Those and its age decide all of its cells, so
// the record says whether the dish will do for a design that has changed since.
import shading { Vec2 }
import ./design { Cue }
import ./dish { Dish }

pub type Growth { pub readonly dish: Dish, pub readonly had: List<Cue> = [] }
  // A dish only changes by taking a step, or by being given a cue that goes on its record.
  claim every method { identical(self, old self) or @progress() != old @progress() }

// How far a dish has got: its age, and how many cues it has had.
pub data Progress { minute: Int, cues: Int }

pub fn Growth.new(outline: [Vec2], seed: Int) -> Growth {
  claim result.dish.minute == 0 and result.had.is_empty()

  Growth { dish: Dish(outline, seed) }
}

pub fn Growth.progress(self) -> Progress { Progress { minute: @dish.minute, cues: @had.size } }

pub fn Growth.step(edit self) {
  claim @dish.minute == old @dish.minute + 1 and identical(@had, old @had)

  @dish.step()
}

pub fn Growth.apply(edit self, cue: Cue) {
  proved require cue.minute == @dish.minute
  claim @dish.minute == old @dish.minute and identical(@had, old @had + [cue])

  @dish.apply(cue.mark)
  @had.push(cue)
}

// Whether a new dish that followed these cues, which are in order, would come to be this one.
pub fn Growth.is_on_course(self, cues: [Cue]) -> Bool {
  claim if result { has_followed(self, cues) }

  @had.size <= cues.size
    and @had == cues[..@had.size]
    and cues[@had.size..].all(cue => cue.minute >= @dish.minute)
}

// It has had the first of these cues and no others, and its time hasn't passed any of the rest.
pub spec fn has_followed(growth: Growth, cues: [Cue]) -> Bool {
  growth.had.size <= cues.size and every k in 0..cues.size {
    if k < growth.had.size {
      growth.had[k] == cues[k] or identical(growth.had[k], cues[k])
    } else {
      cues[k].minute >= growth.dish.minute
    }
  }
}
