// What new shades put at stake. This is shown before they're proposed, and afterward.
import ../../share/shades { Shade, hex }
import ../../src/charts { ChartCard }
import ../../src/pairs { Pair }
import ../../src/surroundings { Surroundings }
import ./chart_cards { ChartGrid }
import ./layout { Empty }
import ./pair_list { PairList }
import ./swatches { Patch }

pub view BeforeAndAfter(before: Shade, after: Shade) {
  <div class="before-after">
    <div><Patch shade={before}/><p>"From "<code>{hex(before)}</code></p></div>
    <div><Patch shade={after}/><p>"To "<code>{hex(after)}</code></p></div>
  </div>
}

pub view Stakes(around: Surroundings) {
  is_single = around.colors.size == 1

  if around.pairs.is_empty() {
    <Empty title="No pairs to judge">
      "{if is_single { "This color isn't" } else { "These colors aren't" }} in any chart."
    </Empty>
  } else {
    <PairsAtStake pairs={around.pairs}/>
    <ChartsAtStake cards={around.charts} is_single={is_single}/>
  }
}

view PairsAtStake(pairs: [Pair]) {
  <PairGroup title="Too alike" pairs={pairs.filter(it => it.standing is :too_alike | :same_shade)}/>
  <PairGroup title="Needs fresh judgment" pairs={pairs.filter(it => it.standing is :unjudged)}/>
  <PairGroup
    title="Needs a second person"
    pairs={pairs.filter(it => it.standing is :needs_second)}
  />
  <PairGroup title="Already cleared" pairs={pairs.filter(it => it.standing is :cleared)}/>
}

view PairGroup(title: Str, pairs: [Pair]) {
  if pairs.is_empty() { return }
  <h2 class="pair-group">"{title} "<span class="muted">"({pairs.size})"</span></h2>
  <PairList pairs={pairs}/>
}

view ChartsAtStake(cards: [ChartCard], is_single: Bool) {
  <hgroup>
    <h2>"Charts at stake "<span class="muted">"({cards.size})"</span></h2>
    <p>
      if is_single {
        "Each is drawn with the new shade, and counts only that shade's pairs."
      } else {
        "Each is drawn with all the new shades, and counts only its share of their pairs."
      }
    </p>
  </hgroup>
  <ChartGrid cards={cards}/>
}
