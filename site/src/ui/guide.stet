// Some experiments for a class, and the keys that work on the picture.

pub view Guide() {
  <h2 tabindex="-1" autofocus>"Things to try"</h2>
  <ol>
    <li>
      <b>"Watch a fork. "</b>
      "Zoom in on the capillaries. Most cells take the faster branch, until they crowd it and slow it "
      "down. Can you find a vessel that gets only plasma, or one that changes direction?"
    </li>
    <li>
      <b>"Exercise. "</b>
      "Brush a stretch of tissue. It fades, its vessels widen, and the blood that leaves it is bluer. "
      "Which suffers first, the tissue by an artery or by a vein?"
    </li>
    <li>
      <b>"Block and rescue. "</b>
      "Pinch a branch of the artery near its root, and wait for the tissue to turn gray. Then draw a "
      "bypass round the clip."
    </li>
    <li>
      <b>"Let go of a tourniquet. "</b>
      "Pinch the main artery for half a minute. Why does the blood come back faster than before?"
    </li>
    <li>
      <b>"Make a shunt. "</b>
      "Join an artery straight to a vein, and see red cells go home with their oxygen unspent."
    </li>
  </ol>
  <p>"Tab to the picture to use it without a mouse. " <PictureKeys/></p>
}

pub view PictureKeys() {
  "Shift and the arrows aim, and Enter uses the tool. A bypass takes Enter at each end, or Escape. "
  "The arrows alone move the picture, and +, - and 0 zoom it."
}
