// A chart, drawn in its colors.
import ../../share/simulation { as_seen }
import ../../share/vision { Vision }
import ../../src/charts { ChartCard }
import ./drawings { ChartDrawing }
import ./standings { TallyBadges }
import ./swatches { Patch }

pub view ChartGrid(cards: [ChartCard]) {
  var lens = Vision.typical

  <LensPicker lens={edit @lens}/>
  <ul class="chart-grid">
    for card in cards {
      <li class="chart-card tile">
        <ChartFigure card={card} lens={@lens}/>
        <div>
          <h2><a href="/charts/{card.id}">{card.details.name}</a></h2>
          <small class="muted">{card.details.dashboard}</small>
          <TallyBadges tally={card.tally}/>
        </div>
      </li>
    }
  </ul>
}

// Only sample charts are simulated. A pair that someone is judging always has its true shades.
pub view LensPicker(edit lens: Vision) {
  <div class="row">
    <div class="segmented" role="group" aria-label="Simulate color vision">
      for kind in Vision.all if kind != :unsure {
        <button aria-pressed={@lens == kind} on.click={@lens = kind}>
          match kind {
            :typical => "As is"
            :mono => "Gray"
            else => "{kind.label}"
          }
        </button>
      }
    </div>
    <small class="muted">
      if @lens is :typical {
        "Simulate color blindness"
      } else {
        "{@lens.description}. This is only an estimate."
      }
    </small>
  </div>
}

pub view ChartFigure(card: ChartCard, lens: Vision) {
  <figure class="drawing chart-figure">
    <ChartDrawing
      kind={card.details.kind}
      series={card.series.map(color => as_seen(color.shade, lens))}
    />
    <figcaption>
      for color in card.series {
        <span><Patch shade={as_seen(color.shade, lens)}/>{color.name}</span>
      }
    </figcaption>
  </figure>
}
