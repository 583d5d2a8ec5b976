// The probes' cards, and the button that saves their readings.
import browser
import ../measure/figures { Figure, shares }
import ./session
import ./tools

pub view Cards() {
  <section class="probes" aria-label="Probes" tabindex="-1">
    <div class="controls">
      <h2>"Probes"</h2>
      <button
        class="small"
        disabled={session.record.readings.is_empty()}
        on.click={Files.download(File([session.record.csv()], "readings.csv"))}
      >
        "Download readings"
      </button>
    </div>
    for tag in session.tags {
      <Card number={tag.number} vessel={tag.kind.name.replace("_", " ")}/>
    }
  </section>
}

view Card(number: Int, vessel: Str) {
  live history = session.record.history(number)

  <article class="probe" aria-label="Probe {number}">
    <header>
      <h3>"Probe " <b class="tag">"{number}"</b> " {vessel}"</h3>
      <button
        class="small ghost"
        aria-label="Remove probe {number}"
        on.click={tools.remove_probe(number)}
      >
        "Remove"
      </button>
    </header>
    <dl>
      for figure in Figure.all {
        <div><dt>{figure.label}</dt><dd>{figure.latest(@history)}</dd></div>
      }
    </dl>
    <p class="shares">{shares(@history)}</p>
  </article>
}
