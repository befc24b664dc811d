// The field and the suggestions for each color that's being tried, and the box that adds another.
import icons { Icon }
import text_search
import widgets/combobox
import ../../share/shades { Shade, hex }
import ../../share/simulation
import ../../src/pairs { Swatch }
import ../../src/palette
import ./recolorings { ChangePatch }
import ./stakes { BeforeAndAfter }
import ./swatches { Patch, ShadeField }
import ./trials { Trial }

// `field` names its field, for a message about it. `all` includes this one.
pub view TrialFields(trial: Trial, field: HtmlName, all: [Trial], on.enter: Text, on.drop) {
  var is_suggesting = false
  live is_alone = all.size == 1
  live name = trial.color.name
  var last_entered = ""

  <div class="trial">
    <div class="trial-heading">
      if not @is_alone {
        <ChangePatch before={trial.color.shade} after={trial.shade()}/>
      }
      <div>
        <strong>{@name}</strong>
        if not @is_alone {
          <small class="muted">
            if trial.is_changed() { "From {hex(trial.color.shade)}" } else { "Unchanged" }
          </small>
        }
      </div>
      if not @is_alone {
        <button
          type="button"
          class="ghost small"
          aria-label="Suggest shades for {@name}"
          aria-expanded={@is_suggesting}
          on.click={@is_suggesting = not @is_suggesting}
        >
          "Suggest"
        </button>
      }
      <button type="button" class="ghost icon small" aria-label="Drop {@name}" on.click={on.drop()}>
        <Icon name={icons.x}/>
      </button>
    </div>
    if @is_alone {
      <BeforeAndAfter before={trial.color.shade} after={trial.shade()}/>
    }
    if @is_alone or @is_suggesting {
      <Suggestions color={trial.color} all={all} on.pick={on.enter(hex(value))}/>
    }
    <ShadeField
      label="New shade"
      of={if @is_alone { none } else { @name }}
      name={field}
      text={trial.field_text(@last_entered)}
      on.enter={
        @last_entered = value
        on.enter(value)
      }
    />
  </div>
}

view Suggestions(color: Swatch, all: [Trial], on.pick: Shade) {
  live saved = Server.palette.one(color.id)
  live neighbors = (@saved?.surroundings.pairs else []).map(pair => {
    all.first_where(it => it.color.id == pair.second.id)?.shade() else pair.second.shade
  })

  live suggested = simulation.suggestions(color.shade, @neighbors)

  if @suggested.is_empty() {
    if all.size > 1 and @saved is not none {
      <small class="muted">"No similar shade stands further from its neighbors."</small>
    }
    return
  }
  <div class="suggestions">
    <small class="muted">"In a simulation, these stand further from its neighbors:"</small>
    for shade in @suggested {
      <button type="button" class="plain" aria-label="Try {hex(shade)}" on.click={on.pick(shade)}>
        <Patch shade={shade}/>
        <code>{hex(shade)}</code>
      </button>
    }
  </div>
}

pub view ColorAdder(untried: [Swatch], on.add: Text) {
  var search = ""

  <div class="color-picker">
    <label for="add-color">"Add a color to try"</label>
    <combobox.Combobox
      id="add-color"
      placeholder="Search the palette"
      mode={:auto_highlight}
      text={@search}
      options={untried.filter(color => text_search.contains(color.name, @search))}
      no_options="No other color matches."
      on.input={@search = value}
      on.pick={
        @search = ""
        on.add(value.id)
      }
    >
      view row(color) {
        <span class="named-patch"><Patch shade={color.shade}/>{color.name}</span>
      }
    </combobox.Combobox>
  </div>
}
