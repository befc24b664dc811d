// A chart, drawn in its colors.
import ../../src/charts { ChartCard }
import ./drawings { ChartDrawing }
import ./standings { TallyBadges }
import ./swatches { Patch }

pub view ChartGrid(cards: [ChartCard]) {
  <ul class="chart-grid">
    for card in cards {
      <li class="chart-card tile">
        <ChartFigure card={card}/>
        <div>
          <h2><a href="/charts/{card.id}">{card.details.name}</a></h2>
          <small class="muted">{card.details.dashboard}</small>
          <TallyBadges tally={card.tally}/>
        </div>
      </li>
    }
  </ul>
}

pub view ChartFigure(card: ChartCard) {
  <figure class="drawing chart-figure">
    <ChartDrawing kind={card.details.kind} series={card.series.map(color => color.shade)}/>
    <figcaption>
      for color in card.series { <span><Patch shade={color.shade}/>{color.name}</span> }
    </figcaption>
  </figure>
}
