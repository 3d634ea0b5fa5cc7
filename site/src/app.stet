// The page: it keeps the shore running, and draws it whenever there's a GPU.
import browser
import gpu
import graphics
import widgets/toasts { ToastList }
import widgets/tooltips { Tooltips }
import ./life/owner { Owner }
import ./life/wanderer { Wanderer }
import ./panels/bucket { Bucket }
import ./panels/card { Card }
import ./panels/masthead { Masthead }
import ./panels/toolbar { Toolbar }
import ./panels/words
import ./picture/painter { Painter }
import ./rules/turf { Turf }
import ./session
import ./stage { Stage }

// Only the toolbar changes the set height, even for a moment.
claim never uses Turf.change_set_height except [Toolbar]

// Algae only comes off during an animal's own turn, so the claims on those cover every bite.
claim never uses Turf.scrape except [Owner.step, Wanderer.step]

var has_gpu: Bool? = none

// A browser may take its GPU away, as after a long sleep, and then have none for a while.
task find_gpu {
  loop {
    @has_gpu = await gpu.start()
    if @has_gpu == true {
      await gpu.lost()
      @has_gpu = none
    }

    await sleep(2s)
  }
}

task keep_time {
  run while stage.canvas is some(canvas)

  var last_frame = await Window.next_frame()
  loop {
    now = await Window.next_frame()

    // A hidden tab gets no frames, so the gap is limited.
    session.pass_time(min((now - last_frame) / 1000.0, 0.25))
    last_frame = now
    for news in session.take_news() { toasts.show(words.headline(news)) }
    session.resize(F64(canvas.client_width), F64(canvas.client_height))
  }
}

task draw {
  run while @has_gpu == true and stage.canvas is some(canvas)

  var artist = Painter()
  loop {
    _ = await Window.next_frame()
    graphics.resize_to_display(canvas, most_pixels: 2_500_000)
    artist.draw(canvas, session.shore, session.shot())
  }
}

view Page() {
  <main class="dark">
    <Stage/>
    <Masthead/>
    <div class="dock">
      <Toolbar/>
      <Bucket/>
      if session.chosen is some(limpet) { <Card limpet={limpet}/> }
    </div>
    if @has_gpu == false { <p class="no-gpu panel">"This page needs WebGPU."</p> }
    <ToastList/>
    <Tooltips/>
  </main>
}
