import browser
import ./easel { Easel, measure }

fn animate(canvas: HTMLCanvasElement) {
  var stand = Easel(canvas, measure(canvas))
  loop {
    _ = await Window.next_frame()
    fit = measure(canvas)
    if fit != stand.fit { stand = Easel(canvas, fit) }
    stand.paint()
  }
}

view Page() {
  <main>
    <div class="stage">
      <canvas role="img" aria-label="A hillside" on.mount={await animate(element)}></canvas>
    </div>
  </main>
}
