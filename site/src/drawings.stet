// Sample charts, drawn from made-up numbers. They're always on white, even in dark mode, so that
// everyone judges the same picture.
import ../../share/shades { Shade, to_color }
import ../../src/register { ChartKind }

// Two shades as large swatches, and then as thin lines and small dots, which are harder to tell
// apart.
pub view PairDrawing(first: Shade, second: Shade) {
  <div class="drawing pair-drawing" role="img" aria-label="Two shades, as swatches, lines and dots">
    <svg class="pair-swatches" viewBox="0 0 480 150">
      <rect width="236" height="150" rx="6" fill="{to_color(first)}"/>
      <rect x="244" width="236" height="150" rx="6" fill="{to_color(second)}"/>
    </svg>
    <svg viewBox="0 0 240 100"><Lines series={[first, second]}/></svg>
    <svg viewBox="0 0 240 100"><Dots series={[first, second]}/></svg>
  </div>
}

pub view ChartDrawing(kind: ChartKind, series: [Shade]) {
  <svg viewBox="0 0 240 100" role="img" aria-label="A sample chart, drawn as {kind.name}">
    match kind {
      :bars => <Bars series={series}/>
      :lines => <Lines series={series}/>
      :dots => <Dots series={series}/>
      :pie => <Pie series={series}/>
    }
  </svg>
}

view Bars(series: [Shade]) {
  groups = if series.size <= 5 { 4 } else { 2 }
  width = (240 / groups - 12) / max(series.size, 1)

  for i, shade in series key i {
    <g fill="{to_color(shade)}">
      for group in 0..groups {
        height = sample(i, group)
        <rect
          x="{6 + group * 240 / groups + i * width}"
          y="{100 - height}"
          width="{width - 1}"
          height="{height}"
        />
      }
    </g>
  }
}

// Each slice is one dash of a thick circle's outline.
view Pie(series: [Shade]) {
  sizes = List.filled_by(series.size, i => sample(i, 0))

  for i, shade in series key i {
    <circle
      cx="120"
      cy="50"
      r="35"
      fill="none"
      stroke="{to_color(shade)}"
      stroke-width="26"
      pathLength="{sizes.sum()}"
      stroke-dasharray="{sizes[i]} {sizes.sum()}"
      stroke-dashoffset="{-sizes[..i].sum()}"
    />
  }
}

view Lines(series: [Shade]) {
  for i, shade in series key i {
    points = List.filled_by(7, step => "{6 + step * 38},{100 - sample(i, step)}").join(" ")
    <polyline
      points={points}
      fill="none"
      stroke="{to_color(shade)}"
      stroke-width="2"
      stroke-linejoin="round"
    />
  }
}

view Dots(series: [Shade]) {
  for i, shade in series key i {
    <g fill="{to_color(shade)}">
      for step in 0..9 {
        <circle
          cx="{8 + step * 25 + i * 25 / series.size}"
          cy="{100 - sample(i, step * 2)}"
          r="3.5"
        />
      }
    </g>
  }
}

// A height from 15 to 95. Each series is a wave of its own, so that they cross one another.
fn sample(series: Int, step: Int) -> Int {
  (phase, x) = (F64(series), F64(step))
  wave = 29.0 * (0.75 * x + 2.4 * phase).sin() + 11.0 * (1.9 * x + 1.3 * phase).cos()
  (55.0 + wave).to_int_clamped(15, 95)
}
