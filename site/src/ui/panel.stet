// The panel beside the picture, with its key and its figures.
import ../body/anatomy { Kind }
import ../life/tally { Tally }
import ./cards { Cards }
import ./session

pub view Panel() {
  <aside>
    <h1>"Red Cells in Single File"</h1>
    <Cards/>
    <Microscope/>
    if session.figures is some(figures) {
      <Census counts={figures.cells_holding}/>
      <TissueKey hungry_percent={figures.hungry_percent}/>
      <Ledger tally={figures}/>
    }
  </aside>
}

table whereabouts(kind: Kind) -> Str {
  :heart     => "the heart"
  :artery    => "an artery"
  :capillary => "a capillary"
  :vein      => "a vein"
  :lung      => "a lung"
  :lung_vein => "a lung's vein"
  :bypass    => "a bypass"
}

view Microscope() {
  <figure>
    <session.Eyepiece class="eyepiece" role="img" aria-label="A close view of one red cell"/>
    <figcaption>
      if session.followed is some(cell) {
        "The ringed cell is in {whereabouts(cell.kind)}, and holds {cell.oxygen} of its 4 units of oxygen."
      }
    </figcaption>
  </figure>
}

view Census(counts: [Int]) {
  tallest = max(counts.max() else 1, 1)

  <section class="census">
    <h2>"Red cells" <b>{counts.sum().with_commas()}</b></h2>
    <ol>
      for units, count in counts key units {
        <li aria-label="{count.with_commas()} hold {units.with_noun("unit", "units")}">
          <small>{count.with_commas()}</small>
          <div class="bar holds-{units}" style.height="{2 + count * 60 / tallest}px"></div>
          <span>"{units}"</span>
        </li>
      }
    </ol>
    <small class="muted">"by the units of oxygen that they hold"</small>
  </section>
}

view TissueKey(hungry_percent: Int) {
  <section class="tissue">
    <h2>"Tissue" <b>"{hungry_percent}% hungry"</b></h2>
    <div class="scale"><span>"starved"</span><span>"well fed"</span></div>
    <small class="muted">
      "Working tissue has embers, and widening vessels have a golden edge."
    </small>
  </section>
}

view Ledger(tally: Tally) {
  <section class="ledger">
    <h2>"Units of oxygen"</h2>
    <dl>
      <div><dt>"Carried by cells"</dt><dd>{tally.carried.with_commas()}</dd></div>
      <div><dt>"+ Stored in tissue"</dt><dd>{tally.stored.with_commas()}</dd></div>
      <div><dt>"+ Used"</dt><dd>{tally.used.with_commas()}</dd></div>
      <div class="total"><dt>"= Loaded"</dt><dd>{tally.loaded.with_commas()}</dd></div>
    </dl>
  </section>
}
