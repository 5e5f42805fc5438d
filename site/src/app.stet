// A dish of slime mold to pinch, drag, cut and feed.
import widgets/shortcuts
import widgets/toasts
import ./bench
import ./controls { Keys, Paces, Scenes, Tools, commands }
import ./dish { Dish }
import ./fence { Fences }
import ./lab { Lab }
import ./readings { Census, Lens }
import ./stage { Stage }
import ./web { Web }

// Whatever is added to the page, a dish's veins can only change by a blade, fence, dab or tick.
claim never uses Web.rewire except [Dish.cut, Dish.lay_fence, Dish.dab, Dish.tick]
claim never uses Dish.cut except [Lab.start_cut, Lab.slide]
claim never uses Dish.lay_fence except [Lab.slide, Lab.finish]
claim never uses Dish.dab except [Lab.dab]
claim never uses Fences.remove except [Lab.finish]

view Page() {
  var listener = shortcuts.Listener()

  <main
    class="dark"
    on.keydown={if @listener.press(event, commands) is some(tool) { bench.choose_tool(tool) }}
  >
    <header>
      <h1>"The Pulsing Slime"</h1>
      <p>
        <i>"Physarum polycephalum"</i>
        " is one giant cell with no brain. Its busy veins thicken, and its idle ones fade."
      </p>
    </header>
    <Census/>
    <Stage/>
    <div class="controls">
      <Tools/>
      <Paces/>
    </div>
    <div class="extras">
      <Lens/>
      <Scenes/>
      <Keys/>
    </div>
    <toasts.ToastList/>
  </main>
}
