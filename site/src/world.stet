// The jukebox and everything around it. It's all kept on the CPU, so it outlasts a lost GPU.
import shading { Vec2 }
import extra/gestures { Motion }
import ./camera { Camera }
import ./message { Message }
import ./picture/discs { Discs }
import ./picture/traces { Traces }
import ./ride
import ./rules/crowd { Crowd }
import ./rules/jukebox { Jukebox, ticks_per_second }
import ./rules/layouts { Layout }
import ./rules/wall { Deck, Record }
import ./stroke { Source, Spot }
import ./tools { Tool, Toolbox }

// The world has been running for this long when it's first seen, so that it's already busy.
const head_start = 40 * ticks_per_second

// Points are in CSS pixels from the canvas's top left corner.
pub type Command =
  | press(Source, Vec2)
  | move_to(Source, Vec2)
  | release(Source)
  | press_or_release(Source, Vec2)
  | leave(Source)
  | cancel
  | look(Motion)
  | choose_tool(Tool)
  | choose_deck(Deck?)
  | take_back
  | undo
  | switch_crowd(Bool)
  | toggle_ride
  | start_over(Layout)

// `discs_at_erasure` is how they looked then, so that Undo can show them while the world is paused.
pub data World {
  jukebox: Jukebox,
  crowd: Crowd = Crowd(3),
  discs: Discs = Discs(),
  traces: Traces = Traces(),
  toolbox: Toolbox = Toolbox {},
  discs_at_erasure: Discs = Discs(),
  followed: Record? = none,
  camera: Camera = Camera {},
}

pub fn World.new(layout: Layout, has_crowd: Bool = true) -> World {
  var world = World { jukebox: Jukebox(layout) }
  world.jukebox.switch_crowd(has_crowd)
  for _ in 0..head_start { world.step() }
  world
}

pub fn World.step(edit self) {
  @crowd.step(edit @jukebox)
  @jukebox.step()
  @discs.step(@jukebox)
  @traces.step(@jukebox)
  if @followed is some(record) and not @jukebox.errands.has(record) {
    @ride_with(ride.pick(@jukebox))
  }
}

// The camera goes by the clock, so that it moves even while the world is paused.
pub fn World.move_camera(edit self, seconds: F32) {
  @camera.glide(@followed.map(record => @jukebox.point_of(record)), seconds)
}

fn World.ride_with(edit self, record: Record?) {
  @followed = record
  @camera.wanted_zoom = if record is none { 1 } else { @camera.zoom_to_show(260) }
}

pub fn World.obey(edit self, command: Command) -> Message? {
  // While a stroke is under way, nothing but what began it can steer it, end it or drop it.
  spec maker = (old @toolbox).stroke?.source
  claim if command is :move_to(source, _) | :release(source) | :leave(source) {
    maker is none or maker == source or identical(self, old self)
  }

  // Anything that's pressed takes over, and the stroke that it replaces does no more.
  claim if command is :press(source, _) | :press_or_release(source, _)
      and (command is :press(_, _) or maker != source) {
    @toolbox.stroke is some(stroke)
      and stroke.source == source
      and stroke.line.size == 1
      and identical(@jukebox, old @jukebox)
  }

  match command {
    :move_to(source, _) | :release(source) | :leave(source)
      if @toolbox.is_held_by_other(source) => {}
    :move_to(_, pixel) => @toolbox.move_to(@spot_at(pixel), edit @jukebox)
    :release(_) => return @release()
    :press_or_release(source, _) if @toolbox.stroke?.source == source => return @release()
    :press(source, pixel) | :press_or_release(source, pixel) => {
      @followed = none
      @toolbox.press(source, @spot_at(pixel))
    }
    :leave(_) | :cancel => @toolbox.cancel()
    :look(motion) => {
      @followed = none
      @camera.follow(motion)
    }
    :choose_tool(tool) => @toolbox.choose(tool)
    :choose_deck(deck) => @toolbox.deck = deck
    :take_back => @jukebox.take_back()
    :undo => return @undo_erasure()
    :switch_crowd(is_on) => @jukebox.switch_crowd(is_on)
    :toggle_ride => @ride_with(if @followed is none { ride.pick(@jukebox) } else { none })
    :start_over(layout) => {
      @toolbox.cancel()
      fresh = World(layout, has_crowd: @jukebox.requests.has_crowd)
      self = World { ..fresh, toolbox: @toolbox, camera: Camera { screen: @camera.screen } }
    }
  }

  none
}

fn World.spot_at(self, pixel: Vec2) -> Spot {
  point = @camera.point_under(pixel)
  Spot { pixel, point, disc: @discs.record_at(point) }
}

fn World.release(edit self) -> Message? {
  match @toolbox.release(edit @jukebox) {
    some(:refused(refusal)) => return :refused(refusal)
    some(:erased) => @discs_at_erasure = @discs
    some(:picked(record)) => if @discs.out.has(record) { @ride_with(record) }
    none => {}
  }

  // A tool can send a disc back to its slot, and no step will notice that if the world is paused.
  @discs.forget_shelved(@jukebox)
  none
}

fn World.undo_erasure(edit self) -> Message? {
  if not @jukebox.can_undo() { return none }
  @toolbox.stroke = none
  shortfall = @jukebox.undo()
  @discs.put_back(@discs_at_erasure, @jukebox)
  :fell_short(try shortfall)
}
