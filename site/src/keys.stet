// The keyboard's shortcuts, and the sheet that lists them.
import shading { Vec2, vec2 }
import widgets/dialog { Dialog }
import widgets/shortcuts { Command, Keys }
import ./hand { Tool }
import ./lattice
import ./salts { Salt }
import ./timeline
import ./timing
import ./tools
import ./travel

pub type Request = pick_up(Tool) | fill_dropper(Salt) | dip | pause | polish | undo | redo

table key_for(tool: Tool) -> Keys {
  :dropper  => "d"
  :wire     => "w"
  :tweezers => "t"
  :knife    => "k"
  :outline  => "o"
}

fn list_commands() -> List<Command<Request>> {
  var all = Tool.all.map(tool => Command {
    id: Request.pick_up(tool),
    label: tool.title,
    keys: key_for(tool),
  })

  for salt in Salt.all {
    all.push(Command { id: :fill_dropper(salt), label: salt.title, keys: "{Int(salt) + 1}" })
  }

  all.push(Command { id: :dip, label: "Dip the edge", keys: "e" })
  all.push(Command { id: :pause, label: "Pause, or go on", keys: "p" })
  all.push(Command { id: :polish, label: "Light it, or go back to the bench", keys: "l" })
  all.push(Command { id: :undo, label: "Undo", keys: "mod+z" })
  all.push(Command { id: :redo, label: "Redo", keys: "mod+shift+z" })
  all
}

live commands = list_commands()
var listener = shortcuts.Listener()

pub fn press(event: KeyEvent) {
  request = @listener.press(event, @commands) else return
  if event.repeat { return }
  match request {
    :pick_up(tool) => tools.pick_up(tool)
    :fill_dropper(salt) => tools.fill_dropper(salt)
    :dip => tools.dip_edge()
    :pause => timing.toggle_pause()
    :polish => tools.toggle_polish()
    :undo => travel.undo()
    :redo => travel.redo()
  }
}

// Where the keys last had the hand, which is put away whenever the tool changes.
var aim = Vec2.zero()

pub const steering = "Arrows move the tool, finely with Shift. Space puts it down, and lifts it."

// Handles a key that's pressed while the dish has the focus.
pub fn steer(event: KeyEvent) {
  if event.ctrl or event.alt or event.meta { return }
  @aim = tools.place else @aim
  stride: F32 = if event.shift { 1 } else { 6 }
  match event.key {
    "ArrowLeft" => nudge(vec2(-stride, 0))
    "ArrowRight" => nudge(vec2(stride, 0))
    "ArrowUp" => nudge(vec2(0, -stride))
    "ArrowDown" => nudge(vec2(0, stride))
    " " | "Enter" => if not event.repeat { tools.press_or_let_go(@aim) }
    "Escape" => tools.put_away()
    else => return
  }

  event.prevent_default()
}

fn nudge(offset: Vec2) {
  @aim = (@aim + offset).max(lattice.size * -0.5).min(lattice.size * 0.5)
  tools.move_to(@aim)
}

pub view KeysButton() {
  var is_open = false

  <button class="link" on.click={@is_open = true}>"Keys"</button>
  if @is_open {
    <Dialog aria-label="Keyboard shortcuts" on.close={@is_open = false}>
      <shortcuts.Sheet commands={@commands}/>
      <p>"Tab to the dish to work on it. {steering}"</p>
      <p>{timeline.steering}</p>
      <button on.click={@is_open = false}>"Close"</button>
    </Dialog>
  }
}
