// The buttons beside the dish.
import icons { Icon }
import ./bench { Pace, Tool }

pub view Tools() {
  <section aria-label="Tools">
    <div class="choices tools">
      for tool in Tool.all {
        <button aria-pressed={bench.tool == tool} on.click={bench.choose_tool(tool)}>
          match tool {
            :pinch => <Icon name={icons.pointer}/>
            :cut => <Icon name={icons.slice}/>
            :feed => <Icon name={icons.wheat}/>
            :look => <Icon name={icons.search}/>
          }
          {tool.label}
        </button>
      }
    </div>
    <p id="hint" aria-live="polite">{bench.tool.hint}</p>
  </section>
}

pub view Paces() {
  <section>
    <h2>"Time"</h2>
    <div class="choices">
      for pace in Pace.all {
        <button aria-pressed={bench.pace == pace} on.click={bench.choose_pace(pace)}>
          match pace {
            :paused => <Icon name={icons.pause}/>
            :live => <Icon name={icons.play}/>
            :fast => <Icon name={icons.fast_forward}/>
          }
          {pace.label}
        </button>
      }
    </div>
  </section>
}
