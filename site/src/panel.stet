// The controls beside the dish.
import uploads { FileButton }
import widgets/toasts
import ./hours
import ./journal { Journal }
import ./keys { KeysButton }
import ./patterns { Pattern }
import ./studio { Pace }
import ./timeline { Timeline }
import ./toolbox { Salts, Tools }

pub view Panel(on.save) {
  <aside>
    <header>
      <h1>"Rings in the Gel"</h1>
      <KeysButton/>
      <p class="muted">"Salts seep through jelly, and turn solid where they meet."</p>
    </header>
    <Tools/>
    <Salts/>
    <PatternBook/>
    <Timing/>
    <Finishing on.save={on.save()}/>
  </aside>
}

view PatternBook() {
  <section>
    <h2>"Start a new dish"</h2>
    <div class="patterns">
      for pattern in Pattern.all {
        <button
          class="small"
          aria-pressed={pattern == studio.pattern}
          on.click={await studio.start_over(pattern)}
        >
          {pattern.title}
        </button>
      }
    </div>
    <label>
      <input
        type="checkbox"
        role="switch"
        checked={studio.is_touring}
        on.change={studio.set_touring(checked)}
      />
      "Finish each dish and go on"
    </label>
  </section>
}

view Timing() {
  <section>
    <h2>"Time" <span class="age">{hours.label(studio.minute)}</span></h2>
    <div class="segmented" role="group" aria-label="Pace">
      for pace in Pace.all {
        <button aria-pressed={pace == studio.pace} on.click={studio.set_pace(pace)}>
          {pace.title}
        </button>
      }
    </div>
    <Timeline/>
    <p class="end-time">"The timeline ends in day {hours.day_and_hour(studio.end)}."</p>
    <div class="coming">
      <p>
        if studio.coming_pour is some(pour) {
          kind = if pour.is_dip { "dip" } else { "drop" }
          "Next: a {kind} of {pour.salt.name} at day {hours.day_and_hour(pour.minute)}."
        } else {
          "The design has no more to pour."
        }
      </p>
      <button class="small" disabled={studio.coming_pour is none} on.click={studio.stop_design()}>
        "Stop the design"
      </button>
    </div>
  </section>
}

fn read_dish(file: File) -> Journal? { journal.read(try await Files.read_bytes(file)) }

action open_dish(file: File) {
  restart if running

  saved = await read_dish(file) else {
    toasts.show("That isn't a whole dish that these tools could make.", kind: :error)
    return
  }

  await studio.open(saved)
}

view Finishing(on.save) {
  <footer>
    <button disabled={not studio.history.can_undo()} on.click={studio.undo()}>"Undo"</button>
    <button disabled={not studio.history.can_redo()} on.click={studio.redo()}>"Redo"</button>
    <button class="primary" on.click={studio.toggle_polish()}>
      if studio.is_polished { "Back to the bench" } else { "Polish and light it" }
    </button>
    <div class="files">
      <button class="small" on.click={on.save()}>"Save picture"</button>
      <button class="small" on.click={studio.save()}>"Save dish"</button>
      <FileButton class="small" multiple={false} on.files={for file in value { open_dish(file) }}>
        "Open dish"
      </FileButton>
    </div>
  </footer>
}
