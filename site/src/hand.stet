// The tools, and how a hand's presses and drags with them become marks on the dish.
import shading { Vec2, vec2 }
import ./design { Cue }
import ./dish { Mark }
import ./gel
import ./hours { Minute }
import ./joins
import ./salts { Salt }
import ./shapes { hair }
import ./wires { Label }

// A dragged tool acts again each time that it has moved `stride`.
pub table Tool | title: Str | stride: F32 {
  dropper      | "Dropper"  | 45
  wire         | "Wire"     | 3
  tweezers     | "Tweezers" | 3
  knife        | "Knife"    | 3
  outline      | "Outline"  | 5
}

pub type Strength = Int where 1 <= it <= 5

// What a drop or a dip is made of.
pub data Portion { salt: Salt, strength: Strength }

// Each notch of strength doubles the dose. Limpid goes further, as the gel is full of it already.
pub fn Portion.dose(self) -> F32 {
  F32(2).powi(if @salt == :limpid { @strength - 2 } else { @strength })
}

// What the hand is holding. `portion` is what the dropper gives.
pub data Grip { tool: Tool, portion: Portion }

// When and where a tool acted. Only the dropper leaves a `drop`.
pub data Touch { minute: Minute, x: F32, y: F32, drop: Portion? = none }

pub fn Touch.place(self) -> Vec2 { vec2(@x, @y) }

pub fn Grip.touch(self, pointer: Vec2, minute: Minute) -> Touch {
  place = within_reach(pointer)
  Touch { minute, x: place.x, y: place.y, drop: if @tool == :dropper { @portion } else { none } }
}

// The ends of a wire that join what's near: its first, and its last too once it's been let go.
pub type Ends = first | both

// One use of a tool. Its first touch is the press, and it was `lifted` when it was let go or broken
// off. Only a wire `joins`, and not one that was saved before wires did.
pub data Drag { tool: Tool, touches: List<Touch>, lifted: Minute, joins: Ends? = none }
  where touches.size > 0

pub fn Drag.pressed(self) -> Minute { @touches[0].minute }

pub fn Drag.trail(self) -> List<Vec2> { @touches.map(touch => touch.place()) }

// `move` is a number that no other move on the dish has.
pub fn Drag.cues(self, move: Int) -> List<Cue> {
  match @tool {
    :dropper => @touches.filter_map(touch => {
      portion = try touch.drop
      Cue { minute: touch.minute, mark: :drop(portion.salt, touch.place(), 200 * portion.dose()) }
    })
    :wire => @wire_cues(move)
    :tweezers => @strokes((path, _) => :line(:tweezers(path)))
    :knife => @strokes((path, _) => :line(:cut(path)))
    :outline => [Cue { minute: @lifted, mark: :line(:outline(outline_from(@trail()))) }]
  }
}

// The first is a dot, where the tool was pressed.
fn Drag.strokes(self, mark_for: fn(List<Vec2>, Int) -> Mark) -> List<Cue> {
  List.filled_by(@touches.size, k => {
    (from, to) = (@touches[max(k - 1, 0)], @touches[k])
    Cue { minute: to.minute, mark: mark_for([from.place(), to.place()], k) }
  })
}

fn Drag.wire_cues(self, move: Int) -> List<Cue> {
  var cues = @strokes((path, touch) => :line(:wire(path, :person(Label { move, touch }))))
  if @joins is not none { cues.insert(1, @join_at(0, move)) }
  if @joins == :both { cues.push(@join_at(@touches.size - 1, move)) }
  cues
}

fn Drag.join_at(self, touch: Int, move: Int) -> Cue {
  end = @touches[touch]
  tail = Label { move, touch: joins.start_of_tail(@trail()[..touch], end.place()) }
  Cue { minute: end.minute, mark: :join(end.place(), tail) }
}

// Whether a hand could have made it. An outline may be of any width, since older files hold narrow
// ones.
pub fn Drag.is_possible(self) -> Bool {
  salt = @touches[0].drop?.salt
  for k, touch in @touches {
    if touch.drop?.salt != salt or within_reach(touch.place()) != touch.place() { return false }
    if k == 0 { continue }

    // A line's last touch is wherever it was let go.
    last = @touches[k - 1]
    is_line_end =
      k == @touches.size - 1 and @tool is :wire | :tweezers | :knife and @joins != :first
    is_spaced = is_line_end or @tool.acts_again(last.place(), touch.place())
    if not is_spaced or touch.minute < last.minute { return false }
  }

  ends_at_lift = @touches.size > 1 and @touches.last()?.minute == @lifted
  (salt is not none) == (@tool == :dropper)
    and (@joins is none or @tool == :wire)
    and (@joins != :both or ends_at_lift)
    and @touches.all(touch => touch.minute <= @lifted)
    and (@tool != :outline or gel.leaves_gel(outline_from(@trail())))
}

// A drag may leave the sheet, but no screen is this wide. Much farther out, floats are too coarse
// for the tweezers to find their way along a wire.
const farthest_reach: F32 = 10_000

fn within_reach(place: Vec2) -> Vec2 {
  limit = vec2(farthest_reach, farthest_reach)
  place.max(-limit).min(limit)
}

// ## Making a drag

// The tool has just been pressed.
pub fn Drag.new(tool: Tool, touch: Touch) -> Drag {
  joins: Ends? = if tool == :wire { :first } else { none }
  Drag { tool, touches: [touch], lifted: touch.minute, joins }
}

// Returns whether the tool has gone far enough to act again.
pub fn Drag.move_to(edit self, touch: Touch) -> Bool {
  if not @tool.acts_again(@touches[@touches.size - 1].place(), touch.place()) { return false }
  @add(touch)
  true
}

// A line runs on to where it's let go, and a wire joins its last end. An outline that was a slip
// comes to nothing.
pub fn Drag.let_go(take self, touch: Touch) -> Drag? {
  claim if @tool == :wire { result?.joins == :both }

  var drag = self
  drag.last_until(touch.minute)
  match drag.tool {
    :dropper => {}
    :outline => if is_slip(drag.trail()) { return none }
    :wire | :tweezers | :knife => drag.add(touch)
  }

  if drag.tool == :wire { drag.joins = :both }
  drag
}

fn Drag.add(edit self, touch: Touch) {
  @last_until(touch.minute)
  @touches.push(Touch { ..touch, minute: @lifted })
}

// If the GPU is lost during a drag, the dish starts again, but the drag doesn't go back in time.
pub fn Drag.last_until(edit self, minute: Minute) { @lifted = max(@lifted, minute) }

fn Tool.acts_again(self, last: Vec2, place: Vec2) -> Bool { (place - last).length() >= @stride }

// An outline that's narrower than this was a slip, and would leave almost no gel.
const least_outline: F32 = 25

fn is_slip(trail: [Vec2]) -> Bool {
  shapes.width_of(trail) < least_outline - hair or not gel.leaves_gel(outline_from(trail))
}

fn outline_from(trail: [Vec2]) -> List<Vec2> { rounded(rounded(trail)) }

// Cuts each corner off a loop, to take the shake out of it.
fn rounded(corners: [Vec2]) -> List<Vec2> {
  var smoother = List<Vec2>()
  for k, corner in corners {
    next = corners[(k + 1) % corners.size]
    smoother.extend([corner.mix(next, 0.25), corner.mix(next, 0.75)])
  }

  smoother
}
