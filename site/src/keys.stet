// The keyboard's shortcuts, and the sheet that lists them.
import widgets/dialog { Dialog }
import widgets/shortcuts { Command, Keys }
import ./hand { Tool }
import ./salts { Salt }
import ./studio

pub type Request = pick_up(Tool) | fill_dropper(Salt) | dip | pause | polish

table key_for(tool: Tool) -> Keys {
  :dropper  => "d"
  :wire     => "w"
  :tweezers => "t"
  :knife    => "k"
  :outline  => "o"
}

fn list_commands() -> List<Command<Request>> {
  var all = Tool.all.map(tool => Command {
    id: Request.pick_up(tool),
    label: tool.title,
    keys: key_for(tool),
  })

  for salt in Salt.all {
    all.push(Command { id: :fill_dropper(salt), label: salt.title, keys: "{Int(salt) + 1}" })
  }

  all.push(Command { id: :dip, label: "Dip the edge", keys: "e" })
  all.push(Command { id: :pause, label: "Pause, or go on", keys: "p" })
  all.push(Command { id: :polish, label: "Light it, or go back to the bench", keys: "l" })
  all
}

live commands = list_commands()
var listener = shortcuts.Listener()

pub fn press(event: KeyEvent) {
  request = @listener.press(event, @commands) else return
  if event.repeat { return }
  match request {
    :pick_up(tool) => studio.pick_up(tool)
    :fill_dropper(salt) => studio.fill_dropper(salt)
    :dip => studio.dip_edge()
    :pause => studio.set_pace(if studio.pace == :paused { :steady } else { :paused })
    :polish => studio.toggle_polish()
  }
}

pub view KeysButton() {
  var is_open = false

  <button class="link" on.click={@is_open = true}>"Keys"</button>
  if @is_open {
    <Dialog aria-label="Keyboard shortcuts" on.close={@is_open = false}>
      <shortcuts.Sheet commands={@commands}/>
      <button on.click={@is_open = false}>"Close"</button>
    </Dialog>
  }
}
