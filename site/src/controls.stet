// The buttons beside the dish.
import icons { Icon }
import widgets/shortcuts
import ./bench { Pace, Tool }
import ./dish { healing_seconds }
import ./scene { Scene }

pub const commands = Tool.all.map(tool => {
  shortcuts.Command { id: tool, label: tool.label, keys: tool.shortcut }
})

pub view Tools() {
  <section aria-label="Tools">
    <div class="choices tools">
      for tool in Tool.all {
        <button aria-pressed={bench.tool == tool} on.click={bench.choose_tool(tool)}>
          match tool {
            :pinch => <Icon name={icons.pointer}/>
            :cut => <Icon name={icons.slice}/>
            :feed => <Icon name={icons.wheat}/>
            :fence => <Icon name={icons.brick_wall}/>
            :dab => <Icon name={icons.pipette}/>
            :look => <Icon name={icons.search}/>
          }
          {tool.label}
        </button>
      }
    </div>
    <p id="hint" aria-live="polite"><Hint/></p>
  </section>
}

view Hint() {
  match bench.tool {
    :pinch => {
      "Press a vein and its neighbors bulge. Drag to stretch it. "
      "Hold on, and the web rebuilds itself around your finger."
    }
    :cut => {
      "Click a vein to snip it, or swipe right across to split the slime. "
      "A wound heals after {healing_seconds.to_fixed(0)} seconds of slime time."
    }
    :feed => "Click to drop an oat flake, and the slime will come for it. Click one to take it away."
    :fence => "Drag to draw a wall that the slime can't cross. Click one of yours to take it away."
    :dab => "Click to put down a patch of fresh slime. It joins any that it meets, but won't take on a wound."
    :look => "Click a junction to move the lens there, and see what flows in and out of it."
  }
}

pub view Paces() {
  <section>
    <h2>"Time"</h2>
    <div class="choices">
      for pace in Pace.all {
        <button aria-pressed={bench.pace == pace} on.click={bench.choose_pace(pace)}>
          match pace {
            :paused => <Icon name={icons.pause}/>
            :live => <Icon name={icons.play}/>
            :fast => <Icon name={icons.fast_forward}/>
          }
          {pace.label}
        </button>
      }
    </div>
    if bench.pace == :paused {
      <p>"Nothing flows, swells or heals until time runs again."</p>
    }
  </section>
}

pub view Scenes() {
  <section>
    <h2>"Start a new dish"</h2>
    <div class="choices">
      for scene in Scene.all {
        <button aria-pressed={bench.scene == scene} on.click={bench.start(scene)}>
          {scene.label}
        </button>
      }
    </div>
    // This is above the story, whose length varies, so that it stays put to be pressed again.
    if bench.can_go_back {
      <div class="choices way-back">
        <button on.click={bench.go_back()}>
          <Icon name={icons.undo_2}/>"Back to the last dish"
        </button>
      </div>
    }
    <p id="story">
      match bench.scene {
        :wild => "Six oat flakes, and a web that never quite settles. Each new one is different."
        :maze => {
          "In 2000, a slime mold that filled a maze shrank to the shortest way between two meals. "
          "Let this one solve it, and then cut its road."
        }
        :tokyo => {
          "In 2010, a slime mold was given a flake for each city around Tokyo. "
          "The web that it built was about as good as the real railways."
        }
        :blank => {
          "Make a maze of your own. Pause, draw it with Wall, and leave gaps as wide as three flakes. "
          "Drop a flake at the far end with Feed, and let time run."
        }
      }
    </p>
  </section>
}

pub view Keys() {
  <details class="keys">
    <summary>"Keyboard"</summary>
    <p>
      "Tab to the dish, move with the arrows, and hold Space to press. Shift takes small steps."
    </p>
    <shortcuts.Sheet commands={commands}/>
  </details>
}
