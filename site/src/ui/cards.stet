// The probes' cards, and the button that saves their readings.
import browser
import ../measure/chart { Chart, bottom, left, right, top }
import ../measure/figures { Figure, shares }
import ../measure/reading { Reading }
import ./session
import ./tools

var charted = Figure.flow

pub view Cards() {
  <section class="probes" aria-label="Probes" tabindex="-1">
    <div class="controls">
      if session.tags.is_empty() {
        <h2>"Probes"</h2>
      } else {
        <label>
          "Chart"
          <select value={edit @charted}>
            for figure in Figure.all { <option value={figure.name}>{figure.label}</option> }
          </select>
        </label>
      }
      <button
        class="small"
        disabled={session.record.readings.is_empty()}
        on.click={Files.download(File([session.record.csv()], "readings.csv"))}
      >
        "Download readings"
      </button>
    </div>
    for tag in session.tags {
      <Card number={tag.number} vessel={tag.kind.name.replace("_", " ")}/>
    }
  </section>
}

view Card(number: Int, vessel: Str) {
  live history = session.record.history(number)

  <article class="probe" aria-label="Probe {number}">
    <header>
      <h3>"Probe " <b class="tag">"{number}"</b> " {vessel}"</h3>
      <button
        class="small ghost"
        aria-label="Remove probe {number}"
        on.click={tools.remove_probe(number)}
      >
        "Remove"
      </button>
    </header>
    <dl>
      for figure in Figure.all {
        shown = figure.latest(@history)
        (value, unit) = shown.cut(' ')
        <div>
          <dt>{figure.label}</dt>
          <dd>
            {value} if unit is some(name) { <small>" {name}"</small> }
          </dd>
        </div>
      }
    </dl>
    <p class="shares">{shares(@history)}</p>
    <Plot history={@history} figure={@charted}/>
  </article>
}

view Plot(history: [Reading], figure: Figure) {
  live plot = Chart.of(history, figure)

  <svg
    viewBox="0 0 320 80"
    role="img"
    aria-label="{figure.label}, from {@plot.from} to {@plot.to} seconds"
  >
    for level in @plot.levels {
      <line class="level" x1={left} x2={right} y1={level.y} y2={level.y}/>
      <text class="level" x={left - 4.0} y={level.y + 3.0} text-anchor="end">{level.label}</text>
    }
    for k, flag in @plot.flags key k {
      <line class="flag deed-{flag.deed.name}" x1={flag.x} x2={flag.x} y1={flag.from} y2={flag.to}>
        <title>"{flag.deed.name} at {flag.second} s"</title>
      </line>
    }
    for k, caption in @plot.captions key k {
      <text class="flag" x={caption.start()} y={top - 4.0}>
        for deed in caption.deeds { <tspan class="deed-{deed.name}">"{deed.name} "</tspan> }
      </text>
    }
    <path d={@plot.line}/>
    <text class="axis" x={left} y="77">"{@plot.from} s"</text>
    <text class="axis" x={(left + right) / 2.0} y="77" text-anchor="middle">
      "{figure.label} ({figure.unit})"
    </text>
    <text class="axis" x={right} y="77" text-anchor="end">"{@plot.to} s"</text>
  </svg>
}
