// The page: it steps the world 60 times a second, and draws it on each frame.
import browser
import gpu
import graphics
import extra/gestures
import widgets/shortcuts
import widgets/toasts
import widgets/tooltips
import ./drawing/scene
import ./page/controls
import ./page/hand
import ./page/picker { Picker }
import ./page/session
import ./page/tags { Tags }
import ./page/viewport

var screen: HTMLCanvasElement? = none
var has_gpu: Bool? = none

// A browser may take its GPU away, as after a long sleep, and then have none for a while.
task find_gpu {
  loop {
    @has_gpu = await gpu.start()
    if @has_gpu == true {
      await gpu.lost()
      @has_gpu = none
    }

    await sleep(2s)
  }
}

task play {
  run while @has_gpu == true and @screen is some(canvas)

  var last_frame = await Window.next_frame()
  loop {
    now = await Window.next_frame()
    session.pass_time(F32(now - last_frame) / 1000)
    last_frame = now
    graphics.resize_to_display(canvas)
    scene.draw(canvas, session.world, hand.focus, viewport.current.camera())
  }
}

view Page() {
  var listener = shortcuts.Listener()

  <main
    class="dark"
    on.keydown={
      if @listener.press(event, controls.commands) is some(order) { controls.obey(order) }
    }
  >
    // allow(a11y): the keyboard opens the same cards from the strands' tags.
    <canvas
      role="img"
      tabindex="0"
      aria-label="A cell, in which readers queue along strands of colored words while carriers bring them beads."
      on.mount={@screen = element}
      on.pointerdown={hand.press(event)}
      on.pointermove={hand.move(event)}
      on.pointerup={hand.lift(event)}
      on.click={hand.click(event)}
      on.pointercancel={hand.cancel(event)}
      on.pointerleave={hand.leave()}
      on.wheel.prevent={viewport.follow(gestures.wheel(event, always_zooms: true))}
      on.keydown={viewport.follow_key(event)}
      class.pointing={hand.focus is not :nothing}
      class.dragging={session.world.grip is not none}
    ></canvas>
    <controls.TopBar/>
    if @has_gpu == true { <Tags/> }
    if @has_gpu == false {
      <p class="alert warning no-gpu">"This page needs WebGPU."</p>
    }
    <controls.BottomBar/>
    if session.picked is some(spot) { <Picker key={session.pick_count} spot={spot}/> }
    <controls.Dialogs/>
    <toasts.ToastList/>
    <tooltips.Tooltips/>
  </main>
}
