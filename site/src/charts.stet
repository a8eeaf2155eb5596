// A bundle's weight over time. plot.stet says where each thing goes.
import ../../share/drying { Weighing }
import ../../src/bundles { Bundle }
import ./plot { Plot }
import ./wording

// A tolerance of a few grams is a hairline on the whole curve, so the last three get a close-up.
pub view Charts(bundle: Bundle) {
  last_three = drying.latest(bundle.weighings, 3)
  whole = Plot.fitting(bundle.weighings, bundle.tolerance) else return
  close_up = Plot.fitting(last_three, bundle.tolerance) else return

  <div class="charts stage-{bundle.stage.name}">
    <figure class="card curve">
      <figcaption><h2>"Drying curve"</h2></figcaption>
      <Chart plot={whole} weighings={bundle.weighings} label="Every weighing, by day"/>
    </figure>
    <figure class="card close-up">
      <figcaption>
        <h2>"The last three"</h2>
        <small class="muted">
          "Dry when three fit in the {wording.grams(bundle.tolerance)} band"
        </small>
      </figcaption>
      <Chart plot={close_up} weighings={last_three} label={wording.verdict(bundle)}/>
    </figure>
  </div>
}

view Chart(plot: Plot, weighings: [Weighing], label: Str) {
  (top, bottom) = (plot.y_of_tenths(plot.band.high), plot.y_of_tenths(plot.band.low))

  <div class="frame">
    <svg role="img" aria-label={label}>
      <Axes plot={plot}/>
      <rect class="band" width="100%" y="{top}%" height="{bottom - top}%"/>
      <Line plot={plot} weighings={weighings}/>
      for weighing in weighings key weighing.day {
        <circle
          cx="{plot.x(weighing.day)}%"
          cy="{plot.y(weighing.grams)}%"
          r="5"
          data-tip="{wording.grams(weighing.grams)} on {wording.short_date(weighing.day)}"
        />
      }
    </svg>
  </div>
}

view Axes(plot: Plot) {
  for weight in plot.weight_ticks() key weight.units {
    <line class="grid" x2="100%" y1="{plot.y(weight)}%" y2="{plot.y(weight)}%"/>
    <text class="weight" x="-12" y="{plot.y(weight)}%" dy="4">{wording.grams(weight)}</text>
  }
  for day in plot.day_ticks() key day {
    <text class="day" x="{plot.x(day)}%" y="100%" dy="22">{wording.short_date(day)}</text>
  }
}

view Line(plot: Plot, weighings: [Weighing]) {
  <svg viewBox="0 0 100 100" preserveAspectRatio="none">
    <polyline points={plot.points(weighings)}/>
  </svg>
}

// The curve at the size of a word, for a list.
pub view Sparkline(bundle: Bundle) {
  <span class="sparkline stage-{bundle.stage.name}" aria-hidden="true">
    if Plot.fitting(bundle.weighings, bundle.tolerance) is some(plot) {
      <Line plot={plot} weighings={bundle.weighings}/>
    }
  </span>
}
