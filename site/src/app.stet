// The page: it finds a GPU, and draws the shore on each frame.
import browser
import gpu
import graphics
import ./picture/painter { Painter }
import ./session
import ./stage { Stage }

var has_gpu: Bool? = none

// A browser may take its GPU away, as after a long sleep, and then have none for a while.
task find_gpu {
  loop {
    @has_gpu = await gpu.start()
    if @has_gpu == true {
      await gpu.lost()
      @has_gpu = none
    }

    await sleep(2s)
  }
}

task play {
  run while @has_gpu == true and stage.canvas is some(canvas)

  var artist = Painter(), last_frame = await Window.next_frame()
  loop {
    now = await Window.next_frame()

    // A hidden tab gets no frames, so the gap is limited.
    session.pass_time(min((now - last_frame) / 1000.0, 0.25))
    last_frame = now
    graphics.resize_to_display(canvas)
    session.resize(F64(canvas.client_width), F64(canvas.client_height))
    artist.draw(canvas, session.shore, session.shot())
  }
}

view Page() {
  <main>
    <Stage/>
    if @has_gpu == false { <p class="no-gpu">"This page needs WebGPU."</p> }
  </main>
}
