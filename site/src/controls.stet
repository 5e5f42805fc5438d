// The buttons beside the dish.
import icons { Icon }
import ./bench { Pace, Tool }
import ./scene { Scene }

pub view Tools() {
  <section aria-label="Tools">
    <div class="choices tools">
      for tool in Tool.all {
        <button aria-pressed={bench.tool == tool} on.click={bench.choose_tool(tool)}>
          match tool {
            :pinch => <Icon name={icons.pointer}/>
            :cut => <Icon name={icons.slice}/>
            :feed => <Icon name={icons.wheat}/>
            :look => <Icon name={icons.search}/>
          }
          {tool.label}
        </button>
      }
    </div>
    <p id="hint" aria-live="polite">{bench.tool.hint}</p>
  </section>
}

pub view Paces() {
  <section>
    <h2>"Time"</h2>
    <div class="choices">
      for pace in Pace.all {
        <button aria-pressed={bench.pace == pace} on.click={bench.choose_pace(pace)}>
          match pace {
            :paused => <Icon name={icons.pause}/>
            :live => <Icon name={icons.play}/>
            :fast => <Icon name={icons.fast_forward}/>
          }
          {pace.label}
        </button>
      }
    </div>
  </section>
}

pub view Scenes() {
  <section>
    <h2>"Start a new dish"</h2>
    <div class="choices">
      for scene in Scene.all {
        <button aria-pressed={bench.scene == scene} on.click={bench.start(scene)}>
          {scene.label}
        </button>
      }
    </div>
    <p id="story">
      match bench.scene {
        :wild => "Six oat flakes, and a web that never quite settles. Each new one is different."
        :maze => {
          "In 2000, a slime mold that filled a maze shrank to the shortest way between two meals. "
          "Let this one solve it, and then cut its road."
        }
        :tokyo => {
          "In 2010, a slime mold was given a flake for each city around Tokyo. "
          "The web that it built was about as good as the real railways."
        }
      }
    </p>
  </section>
}
