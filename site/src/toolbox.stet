// The controls for choosing a tool and a salt.
import icons { Icon }
import ./hand { Tool }
import ./salts { Salt, Solid }
import ./studio
import ./tools

table hint(tool: Tool) -> Str {
  :dropper  => "Touch the gel to place a drop."
  :wire     => "Drag to lay a wire. Its ends join what's near."
  :tweezers => "Touch a wire to open a gate in it."
  :knife    => "Drag to cut a channel through the gel."
  :outline  => "Draw any loop, and the gel is cut to it."
}

pub view Tools() {
  <section>
    <h2>"Tool"</h2>
    <div class="tiles" role="group" aria-label="Tools">
      for tool in Tool.all {
        <button class="plain" aria-pressed={tool == tools.tool} on.click={tools.pick_up(tool)}>
          match tool {
            :dropper => <Icon name={icons.pipette}/>
            :wire => <Icon name={icons.spline}/>
            :tweezers => <Icon name={icons.eraser}/>
            :knife => <Icon name={icons.slice}/>
            :outline => <Icon name={icons.lasso}/>
          }
          {tool.title}
        </button>
      }
    </div>
    <p class="hint">
      if studio.is_polished { "Point at the dish to move the lamp." } else { {hint(tools.tool)} }
    </p>
  </section>
}

fn recipe(salt: Salt) -> Text {
  solid = Solid.all.first_where(solid => solid.dye == salt)
    else return "The gel is steeped in this. A drop of it dents and darkens the rings."
  "{solid.dye_parts} {salt.name} + {solid.limpid_parts} limpid → {solid.name}"
}

pub view Salts() {
  <section>
    <h2>"Salt"</h2>
    <div class="tiles" role="group" aria-label="Salts">
      for salt in Salt.all {
        <button class="plain" aria-pressed={salt == tools.salt} on.click={tools.fill_dropper(salt)}>
          <span class="bead bead-{salt.name}"></span>
          {salt.title}
        </button>
      }
    </div>
    <p class="recipe">{recipe(tools.salt)}</p>
    <div class="dose">
      <label for="strength">"Strength"</label>
      <input
        id="strength"
        type="range"
        min="1"
        max="5"
        value={tools.strength}
        on.input={tools.set_strength(value)}
      />
      <button class="small" on.click={tools.dip_edge()}>"Dip the edge"</button>
    </div>
  </section>
}
