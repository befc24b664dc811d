// Reads shades and icons back from the page, for the scenes.
import test_tabs { BrowserTab, css }
import ../share/shades { Shade }

// The pair that's drawn to be judged. Its swatches, its lines and its dots have to agree.
pub fn drawn_pair(tab: BrowserTab) -> List<Shade?> {
  swatches = inks(tab, ".pair-drawing > svg:nth-child(1) > rect", "fill")
  expect inks(tab, ".pair-drawing > svg:nth-child(2) > polyline", "stroke") == swatches
  expect inks(tab, ".pair-drawing > svg:nth-child(3) > g", "fill") == swatches
  swatches
}

// The shades that some shapes of one drawing are filled or stroked with.
pub fn inks(tab: BrowserTab, shapes: Str, attribute: Str) -> List<Shade?> {
  List.filled_by(tab.count(css(shapes)), i => {
    shades.parse(try tab.attribute(css("{shapes}:nth-of-type({i + 1})"), attribute))
  })
}

// The shades of the patches that are directly in an element. This takes Chromium.
pub fn patches(tab: BrowserTab, parent: Str) -> List<Shade?> {
  List.filled_by(
    tab.count(css("{parent} > .patch")),
    i => painted(tab, "{parent} > .patch:nth-of-type({i + 1})"),
  )
}

// The outline of the icon that's directly in an element, which tells one icon from another.
pub fn icon_in(tab: BrowserTab, parent: Str) -> Text {
  tab.attribute(css("{parent} > svg > :first-child"), "d") else never
}

// The shade that a patch on the screen is painted in.
pub fn painted(tab: BrowserTab, selector: Str) -> Shade? {
  style = try tab.attribute(css(selector), "style")
  shades.parse((try style.cut(':').1).replace(";", ""))
}
