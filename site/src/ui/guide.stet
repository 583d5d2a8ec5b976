// Some experiments for a class, and the keys that work on the picture.

pub view Guide() {
  <h2 tabindex="-1" autofocus>"Things to try"</h2>
  <ol>
    <li>
      <b>"Watch a fork. "</b>
      "Zoom in on the capillaries, and use Measure to put a probe on each branch of a fork. After ten "
      "seconds, compare their shares of the blood and of the cells. Most cells take the faster branch, "
      "until they crowd it and slow it down. Can you find a vessel that gets only plasma, or one that "
      "changes direction?"
    </li>
    <li>
      <b>"Exercise. "</b>
      "Brush a stretch of tissue. It fades, its vessels widen, and the blood that leaves it is bluer. "
      "Which suffers first, the tissue by an artery or by a vein?"
    </li>
    <li>
      <b>"Block and rescue. "</b>
      "Pinch a branch of the artery near its root, and wait for the tissue to turn gray. Then draw a "
      "bypass round the clip."
    </li>
    <li>
      <b>"Let go of a tourniquet. "</b>
      "The main artery is the thick red vessel that leaves the heart and runs along the middle of the "
      "leaf. Put a probe on it beside the heart, and note the flow. Pinch it there for half a minute, "
      "and let go. Why does the blood come back faster than before? Chart the width for a clue, and "
      "download the readings for your report."
    </li>
    <li>
      <b>"Make a shunt. "</b>
      "Join an artery straight to a vein, and see red cells go home with their oxygen unspent. Then "
      "click the shunt with Bypass to take it out."
    </li>
  </ol>
  <p>"Tab to the picture to use it without a mouse. " <PictureKeys/></p>
}

pub view PictureKeys() {
  "Shift and the arrows aim, and Enter uses the tool. A bypass takes Enter at each end, or Escape. "
  "Enter twice on one takes it out. The arrows alone move the picture, and +, - and 0 zoom it."
}
