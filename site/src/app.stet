// The page.
import extra/gestures
import widgets/dialog { ConfirmDialog }
import widgets/toasts { ToastList }
import widgets/tooltips { Tooltips }
import ./ui/bench { Bench }
import ./ui/guide { PictureKeys }
import ./ui/panel { Panel }
import ./ui/session
import ./ui/toolbar { Toolbar }
import ./ui/tools
import ./ui/viewport { ZoomButtons }

// Start over never clears a student's work until the student has said yes.
claim before toolbar.grow_next_body() {
  session.has_work_to_lose returned false or dialog.confirm returned true
}

// The body always runs as the Cramps switch says.
claim before Bench.draw(experiment) {
  toolbar.is_paused or experiment.body.has_cramps == toolbar.has_cramps
}

view Page() {
  <main class="dark" on.keydown={toolbar.press_key(event)}>
    <div class="stage" class.movable={tools.tool == :look}>
      <session.Screen
        id="body"
        role="img"
        aria-label="A leaf of tissue, laced with capillaries. Red cells run through them from a heart and two lungs."
        tabindex="0"
        aria-describedby="keys"
        on.keydown={if not tools.press_key(event) { viewport.press_key(event) }}
        on.pointerdown={tools.press(event)}
        on.pointermove={tools.move(event)}
        on.pointerup={tools.lift(event)}
        on.pointercancel={tools.cancel(event)}
        on.pointerleave={tools.leave()}
        on.contextmenu={event.prevent_default()}
        on.wheel.prevent={viewport.follow(gestures.wheel(event, always_zooms: true))}
      />
      <session.Tags/>
      <session.StillToCome/>
      <p id="keys" class="keys"><PictureKeys/></p>
      <ZoomButtons/>
      if session.has_gpu == false { <p class="alert danger">"This page needs WebGPU."</p> }
    </div>
    <Toolbar/>
    <Panel/>
    <ConfirmDialog/>
    <Tooltips/>
    <ToastList/>
  </main>
}
