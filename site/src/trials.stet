// A color that someone is trying a shade for, and what it means for it to be unchanged.
//
// A color is unchanged unless its entry is a shade other than the palette's. It then stays out of
// the proposal, and follows the palette. For that, an entry of its own shade has to be forgotten,
// or it would propose going back once someone had adopted another.
import calls
import ../../share/shades { Shade, hex }
import ../../src/pairs { Swatch }
import ../../src/proposing { NewShade }
import ./swatches { entered_shade }

// `color` is as the palette has it now, and `typed` is none until something is entered for it.
pub data Trial { color: Swatch, typed: Text? = none }

fn Trial.text(self) -> Text { @typed else hex(@color.shade) }
fn Trial.is_own_shade(self, text: Str) -> Bool { shades.parse(text) == @color.shade }

// While its entry isn't a shade, this is the color's own.
pub fn Trial.shade(self) -> Shade { shades.parse(@text()) else @color.shade }
pub fn Trial.is_changed(self) -> Bool { @shade() != @color.shade }
pub fn Trial.has_entry_to_forget(self) -> Bool { @typed is some(text) and @is_own_shade(text) }

// A forgotten entry stays in the field as it was spelled, since "#888" may be the start of another.
pub fn Trial.field_text(self, last_entered: Str) -> Text {
  if @typed is none and @is_own_shade(last_entered) { last_entered } else { @text() }
}

// The server's messages about one color go to the field "shade".
pub fn field_name(index: Int, count: Int) -> HtmlName {
  if count == 1 { "shade" } else { "shade-{index}" }
}

// A mistyped shade stops the form, so that its color isn't left out unnoticed.
pub fn to_propose(tried: [Trial]) -> List<NewShade> {
  for i, trial in tried {
    _ = entered_shade(trial.text(), field: field_name(i, tried.size))
  }

  if tried is [only] and not only.is_changed() {
    fail calls.invalid("{only.color.name} is already {hex(only.color.shade)}.", field: "shade")
  }

  changes_in(tried)
}

// One that's alone is previewed even if it's unchanged, which shows its pairs as they stand.
pub fn to_preview(tried: [Trial]) -> List<NewShade> {
  if tried is [only] { [only.new_shade()] } else { changes_in(tried) }
}

// The server can't tell that a color was left unchanged, since its shade may have moved by then.
fn changes_in(tried: [Trial]) -> List<NewShade> {
  tried.filter(it => it.is_changed()).map(it => it.new_shade())
}

fn Trial.new_shade(self) -> NewShade { NewShade { color_id: @color.id, shade: @shade() } }
