// Drawing a shade, and entering one.
import calls
import ../../share/shades { Shade }

// A patch of one shade. Its size comes from where it's put.
pub view Patch(shade: Shade) {
  <span class="patch" style.background-color="{shades.to_color(shade)}"></span>
}

pub view PairPatch(first: Shade, second: Shade) {
  <span class="pair-patch"><Patch shade={first}/><Patch shade={second}/></span>
}

// A text field and the browser's color picker, which follow each other. Where there are several,
// `of` is the color's name, which tells them apart for a screen reader.
pub view ShadeField(
  label: Str,
  text: Str,
  name: HtmlName = "shade",
  of: Str? = none,
  on.enter: Text,
) {
  live picked = shades.hex(shades.parse(text) else 0x808080).lower_ascii()
  live whose = of.map(it => " for {it}") else ""

  <div class="shade-field">
    <div>
      <label>
        <span class.sr-only={of is not none}>"{label}{@whose}"</span>
        <input
          name={name}
          value={text}
          on.input={on.enter(value)}
          placeholder="#1F77B4"
          required
          autocomplete="off"
          spellcheck="false"
        />
      </label>
    </div>
    <input
      type="color"
      aria-label="Pick a shade{@whose}"
      value={@picked}
      on.input={on.enter(value.upper_ascii())}
    />
  </div>
}

// Reads what's in a ShadeField, or else stops its form with a message.
pub fn entered_shade(text: Str, field: Str = "shade") -> Shade {
  shades.parse(text) else fail calls.invalid(shades.bad_shade, field: field)
}
