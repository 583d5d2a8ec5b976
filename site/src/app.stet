// The page.
import extra/gestures
import ./ui/session
import ./ui/viewport { ZoomButtons }

view Page() {
  var pointers = gestures.Pointers()

  <main class="dark">
    <div class="stage">
      <session.Screen
        id="body"
        role="img"
        aria-label="A leaf of tissue, laced with capillaries. Red cells run through them from a heart and two lungs."
        tabindex="0"
        on.keydown={viewport.press_key(event)}
        on.pointerdown={@pointers.press(event)}
        on.pointermove={if @pointers.move(event) is some(motion) { viewport.follow(motion) }}
        on.pointerup={@pointers.lift(event)}
        on.pointercancel={@pointers.cancel(event)}
        on.wheel.prevent={viewport.follow(gestures.wheel(event, always_zooms: true))}
      />
      <ZoomButtons/>
      if session.has_gpu == false { <p class="alert danger">"This page needs WebGPU."</p> }
    </div>
  </main>
}
