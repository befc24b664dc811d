// A list of pairs, with who has said what about each.
import ../../share/shades { Shade }
import ../../src/judging { Opinion }
import ../../src/pairs { Pair }
import ../../src/register { Verdict }
import ./standings { StandingBadge, verdict_words }
import ./swatches { PairPatch }

pub fn pair_address(first: Shade, second: Shade) -> Href { "/pairs/{first.hex(6)}/{second.hex(6)}" }

// The first cell of a table's row, which links the whole row to the pair.
pub view PairLink(first: Shade, second: Shade, label: Str) {
  <a class="row-link named-patch" href={pair_address(first, second)}>
    <PairPatch first={first} second={second}/>
    {label}
  </a>
}

pub view PairList(pairs: [Pair]) {
  <ul class="link-list pair-list">
    for pair in pairs key "{pair.first.id} {pair.second.id}" {
      <li>
        <PairPatch first={pair.first.shade} second={pair.second.shade}/>
        <div>
          <a href={pair_address(pair.first.shade, pair.second.shade)}>
            "{pair.first.name} and {pair.second.name}"
          </a>
          <small class="muted">{who_said_what(pair)}</small>
        </div>
        <StandingBadge standing={pair.standing}/>
      </li>
    }
  </ul>
}

fn who_said_what(pair: Pair) -> Text {
  if pair.standing is :same_shade { return "Both are {shades.hex(pair.first.shade)}." }
  if pair.opinions.is_empty() { return "Nobody has judged these shades." }
  var sentences = List<Text>()
  for verdict in [Verdict.alike, Verdict.distinct] {
    names = pair.opinions.filter(it => it.verdict == verdict).map(name_and_vision)
    if not names.is_empty() {
      sentences.push("{names.join(", ")} {verdict_words(verdict)}.")
    }
  }

  sentences.join(" ")
}

fn name_and_vision(opinion: Opinion) -> Text {
  kind = opinion.vision else return opinion.reviewer
  "{opinion.reviewer} ({kind.label.lower_ascii()})"
}
