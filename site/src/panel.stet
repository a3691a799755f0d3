// The controls beside the dish.
import uploads { FileButton }
import ./book
import ./files
import ./hours
import ./keys { KeysButton }
import ./patterns { Pattern }
import ./studio
import ./timeline { Timeline }
import ./timing { Pace }
import ./toolbox { Salts, Tools }
import ./tools
import ./travel

pub view Panel(on.save) {
  <aside>
    <header>
      <h1>"Rings in the Gel"</h1>
      <KeysButton/>
      <p class="muted">"Salts seep through jelly, and turn solid where they meet."</p>
    </header>
    <Tools/>
    <Salts/>
    <PatternBook/>
    <Timing/>
    <Finishing on.save={on.save()}/>
  </aside>
}

view PatternBook() {
  <section>
    <h2>"Start a new dish"</h2>
    <div class="patterns">
      for pattern in Pattern.all {
        <button
          class="small"
          aria-pressed={pattern == studio.pattern}
          on.click={await book.start_over(pattern)}
        >
          {pattern.title}
        </button>
      }
    </div>
    <label>
      <input
        type="checkbox"
        role="switch"
        checked={book.is_touring}
        on.change={book.set_switch(checked)}
      />
      "Finish each dish and go on"
    </label>
  </section>
}

view Timing() {
  <section>
    <h2>"Time" <span class="age">{hours.label(timing.minute)}</span></h2>
    <div class="segmented" role="group" aria-label="Pace">
      for pace in Pace.all {
        <button aria-pressed={pace == timing.pace} on.click={timing.set_pace(pace)}>
          {pace.title}
        </button>
      }
    </div>
    <Timeline/>
    <p class="end-time">"The timeline ends in day {hours.day_and_hour(studio.end)}."</p>
    <div class="coming">
      <p>
        if studio.coming_pour is some(pour) {
          kind = if pour.is_dip { "dip" } else { "drop" }
          "Next: a {kind} of {pour.salt.name} at day {hours.day_and_hour(pour.minute)}."
        } else {
          "The design has no more to pour."
        }
      </p>
      <button class="small" disabled={studio.coming_pour is none} on.click={tools.stop_design()}>
        "Stop the design"
      </button>
    </div>
  </section>
}

view Finishing(on.save) {
  <footer>
    <button disabled={not studio.history.can_undo()} on.click={travel.undo()}>"Undo"</button>
    <button disabled={not studio.history.can_redo()} on.click={travel.redo()}>"Redo"</button>
    <button class="primary" on.click={tools.toggle_polish()}>
      if studio.is_polished { "Back to the bench" } else { "Polish and light it" }
    </button>
    <div class="files">
      <button class="small" on.click={on.save()}>"Save picture"</button>
      <button class="small" on.click={files.save()}>"Save dish"</button>
      <FileButton class="small" multiple={false} on.files={for file in value { files.open(file) }}>
        "Open dish"
      </FileButton>
    </div>
  </footer>
}
