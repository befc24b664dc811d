// What a new shade puts at stake. This is shown before it's proposed, and afterward.
import ../../share/shades { Shade, hex }
import ../../src/charts { ChartCard }
import ../../src/pairs { Pair }
import ./chart_cards { ChartGrid }
import ./layout { Empty }
import ./pair_list { PairList }
import ./swatches { Patch }

pub view BeforeAndAfter(before: Shade, after: Shade) {
  <div class="before-after">
    <div><Patch shade={before}/><p>"From "<code>{hex(before)}</code></p></div>
    <div><Patch shade={after}/><p>"To "<code>{hex(after)}</code></p></div>
  </div>
}

pub view PairsAtStake(pairs: [Pair]) {
  if pairs.is_empty() {
    <Empty title="No pairs to judge">"This color isn't in any chart."</Empty>
  }
  <PairGroup title="Too alike" pairs={pairs.filter(it => it.standing is :too_alike | :same_shade)}/>
  <PairGroup title="Needs fresh judgment" pairs={pairs.filter(it => it.standing is :unjudged)}/>
  <PairGroup
    title="Needs a second person"
    pairs={pairs.filter(it => it.standing is :needs_second)}
  />
  <PairGroup title="Already cleared" pairs={pairs.filter(it => it.standing is :cleared)}/>
}

view PairGroup(title: Str, pairs: [Pair]) {
  if pairs.is_empty() { return }
  <h2 class="pair-group">"{title} "<span class="muted">"({pairs.size})"</span></h2>
  <PairList pairs={pairs}/>
}

pub view ChartsAtStake(cards: [ChartCard]) {
  if cards.is_empty() { return }
  <hgroup>
    <h2>"Charts at stake "<span class="muted">"({cards.size})"</span></h2>
    <p>"Each is drawn with the new shade, and counts only that shade's pairs."</p>
  </hgroup>
  <ChartGrid cards={cards}/>
}
