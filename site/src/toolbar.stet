// The buttons under the wall, and the keys that do the same.
import icons { Icon }
import extra/gestures
import widgets/menus
import widgets/shortcuts
import ./controls
import ./rules/layouts { Layout }
import ./tools { Tool }

type Action = choose(Tool) | undo | crowd | ride | pause | hurry | sound

const key_commands: List<shortcuts.Command<Action>> = [
  shortcuts.Command { id: :choose(:brush), label: "Request", keys: "1" },
  shortcuts.Command { id: :choose(:rail), label: "Rail", keys: "2" },
  shortcuts.Command { id: :choose(:arm), label: "Arm", keys: "3" },
  shortcuts.Command { id: :choose(:erase), label: "Erase", keys: "4" },
  shortcuts.Command { id: :choose(:look), label: "Look", keys: "5" },
  shortcuts.Command { id: :undo, label: "Undo", keys: "mod+z" },
  shortcuts.Command { id: :crowd, label: "Crowd", keys: "c" },
  shortcuts.Command { id: :ride, label: "Ride along", keys: "r" },
  shortcuts.Command { id: :pause, label: "Pause", keys: "p" },
  shortcuts.Command { id: :hurry, label: "Hurry", keys: "h" },
  shortcuts.Command { id: :sound, label: "Sound", keys: "s" },
]

var listener = shortcuts.Listener()

pub fn press_key(event: KeyEvent, width: F64, height: F64) {
  if gestures.key(event, width, height) is some(motion) { controls.send(:look(motion)) }
  match @listener.press(event, key_commands) else return {
    :choose(tool) => controls.choose_tool(tool)
    :undo => controls.send(:undo)
    :crowd => controls.toggle_crowd()
    :ride => controls.send(:toggle_ride)
    :pause => controls.toggle_pause()
    :hurry => controls.toggle_fast()
    :sound => controls.toggle_sound()
  }
}

pub view Toolbar(is_riding: Bool, can_undo: Bool, can_take_back: Bool) {
  <footer class="row">
    <div class="segmented" role="group" aria-label="Tools">
      <ToolButton tool={:brush}><Icon name={icons.paintbrush}/></ToolButton>
      <ToolButton tool={:rail}><Icon name={icons.spline}/></ToolButton>
      <ToolButton tool={:arm}><Icon name={icons.hand}/></ToolButton>
      <ToolButton tool={:erase}><Icon name={icons.eraser}/></ToolButton>
      <ToolButton tool={:look}><Icon name={icons.search}/></ToolButton>
    </div>
    <p class="hint muted">{controls.tool.hint}</p>
    <button
      disabled={not can_undo}
      data-tip="Put back what you last erased"
      data-tip-keys="Ctrl+Z or ⌘Z"
      on.click={controls.send(:undo)}
    >
      "Undo"
    </button>
    <button
      disabled={not can_take_back}
      data-tip="Withdraw your requests that haven't been sent for"
      on.click={controls.send(:take_back)}
    >
      "Take back"
    </button>
    <label>
      <input
        type="checkbox"
        role="switch"
        checked={controls.has_crowd}
        data-tip="Let unseen listeners make requests too"
        data-tip-keys="C"
        on.change={controls.toggle_crowd()}
      />
      "Crowd"
    </label>
    <button
      aria-pressed={is_riding}
      data-tip="Follow one record, and see what the scheduler decides"
      data-tip-keys="R"
      on.click={controls.send(:toggle_ride)}
    >
      <Icon name={icons.disc_3}/>
      "Ride along"
    </button>
    <menus.Menu>
      view label() { "Start over" }
      for layout in Layout.all {
        <menus.MenuItem on.click={controls.start_over(layout)}>{layout.title}</menus.MenuItem>
      }
    </menus.Menu>
    <Toggle label="Pause" keys="P" is_on={controls.is_paused} on.click={controls.toggle_pause()}>
      <Icon name={icons.pause}/>
    </Toggle>
    <Toggle label="Hurry" keys="H" is_on={controls.is_fast} on.click={controls.toggle_fast()}>
      <Icon name={icons.fast_forward}/>
    </Toggle>
    <Toggle label="Sound" keys="S" is_on={controls.has_sound} on.click={controls.toggle_sound()}>
      <Icon name={icons.volume_2}/>
    </Toggle>
  </footer>
}

view ToolButton(tool: Tool, children: view()) {
  <button
    aria-pressed={controls.tool == tool}
    data-tip={tool.hint}
    data-tip-keys="{Int(tool) + 1}"
    on.click={controls.choose_tool(tool)}
  >
    children()
    {tool.title}
  </button>
}

view Toggle(label: Str, keys: Str, is_on: Bool, children: view(), ...button) {
  <button
    class="ghost icon"
    aria-label={label}
    aria-pressed={is_on}
    data-tip={label}
    data-tip-keys={keys}
    ...
  >
    children()
  </button>
}
