// What the viewer has chosen, and the commands that are waiting for the next frame.
import browser
import shading { Vec2, vec2 }
import extra/gestures
import ./rules/layouts { Layout }
import ./rules/wall { Deck }
import ./tools { Tool }
import ./world { Command }

pub var tool = Tool.brush
pub var deck: Deck? = none
pub var has_crowd = true
pub var is_paused = false
pub var is_fast = false
pub var has_sound = false

// A browser only allows sound after a click or a key press, so this is made when it's first wanted.
pub var audio: AudioContext? = none

var commands: List<Command> = []
var pointers = gestures.Pointers.new()
var is_panning = false

pub fn send(command: Command) { @commands.push(command) }

pub fn take_commands() -> List<Command> { replace(edit @commands, []) }

pub fn choose_tool(choice: Tool) {
  @tool = choice
  send(:choose_tool(choice))
}

// Choosing a turntable a second time goes back to brushing for all of them.
pub fn toggle_deck(choice: Deck) {
  @deck = if @deck == choice { none } else { choice }
  send(:choose_deck(@deck))
  choose_tool(:brush)
}

pub fn start_over(choice: Layout) {
  send(:start_over(choice))
  if choice == :bare { choose_tool(:rail) }
}

pub fn toggle_crowd() {
  @has_crowd = not @has_crowd
  send(:switch_crowd(@has_crowd))
}

pub fn toggle_pause() { @is_paused = not @is_paused }

pub fn toggle_fast() { @is_fast = not @is_fast }

pub fn toggle_sound() {
  if @audio is none and window.supports("AudioContext") { @audio = AudioContext() }
  @has_sound = not @has_sound
}

fn pixel_of(event: PointerEvent) -> Vec2 { vec2(F32(event.x), F32(event.y)) }

// A second finger or another mouse button moves the camera, whatever the tool.
pub fn press(event: PointerEvent) {
  @pointers.press(event)
  if @pointers.count() > 1 or event.button != 0 {
    @is_panning = true
    send(:cancel)
  } else {
    @is_panning = @tool == :look
    send(:press(:pointer(event.id), pixel_of(event)))
  }
}

pub fn move(event: PointerEvent) {
  motion = @pointers.move(event)
  if not @is_panning {
    send(:move_to(:pointer(event.id), pixel_of(event)))
  } else if motion is some(pan) {
    send(:cancel)
    send(:look(pan))
  }
}

pub fn lift(event: PointerEvent) {
  @pointers.lift(event)
  if @pointers.count() == 0 { @is_panning = false }
  send(:release(:pointer(event.id)))
}

pub fn cancel(event: PointerEvent) {
  @pointers.cancel(event)
  send(:leave(:pointer(event.id)))
}
