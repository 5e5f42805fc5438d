// A dish of slime mold to pinch, drag, cut and feed.
import widgets/toasts
import ./controls { Paces, Scenes, Tools }
import ./readings { Census, Lens }
import ./stage { Stage }

view Page() {
  <main class="dark">
    <header>
      <h1>"The Pulsing Slime"</h1>
      <p>
        <i>"Physarum polycephalum"</i>
        " is one giant cell with no brain. Its busy veins thicken, and its idle ones fade."
      </p>
    </header>
    <Census/>
    <Stage/>
    <div class="controls">
      <Tools/>
      <Paces/>
    </div>
    <div class="extras">
      <Lens/>
      <Scenes/>
    </div>
    <toasts.ToastList/>
  </main>
}
