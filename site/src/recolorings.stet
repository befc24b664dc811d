// Several colors, each with its name and its shades before and after.
import icons { Icon }
import ../../share/shades { Shade, hex }
import ../../src/proposals { ShadeChange }
import ../../src/register { Recoloring }
import ./swatches { Patch }

pub view ChangePatch(before: Shade, after: Shade) {
  <span class="pair-patch">
    <Patch shade={before}/>
    <Icon name={icons.arrow_right}/>
    <Patch shade={after}/>
  </span>
}

pub view RecoloringList(listed: [Recoloring]) {
  <ul class="recolorings">
    for i, item in listed key i {
      <li>
        <ChangePatch before={item.before} after={item.after}/>
        <div>
          <span>{item.name}</span>
          <code>
            if item.before == item.after {
              "Already {hex(item.after)}"
            } else {
              "{hex(item.before)} to {hex(item.after)}"
            }
          </code>
        </div>
      </li>
    }
  </ul>
}

pub fn recolorings_of(changes: [ShadeChange]) -> List<Recoloring> {
  changes.map(it => Recoloring { name: it.color.name, before: it.color.shade, after: it.shade })
}

pub fn title_of(changes: [ShadeChange]) -> Text {
  match changes.map(it => it.color.name) {
    [a] => "A new shade for {a}"
    [a, b] => "New shades for {a} and {b}"
    [a, b, ..] => "New shades for {a}, {b} and {changes.size - 2} more"
    [] => panic("a proposal has at least one color")
  }
}
