// What the page says in words about the world.
import ./ride
import ./rules/jukebox { Tally }
import ./rules/wall { Deck, Record }
import ./titles
import ./world { World }

pub data Caption { title: Text, commentary: Text }

// `playing` and `is_playing_mine` have an entry for each turntable. `wanted` counts all that's
// still to be played, whether or not it has been sent for, and `mine` the viewer's share of that.
pub data Report {
  playing: List<Record?> = Deck.all.map(_ => none),
  is_playing_mine: List<Bool> = Deck.all.map(_ => false),
  tally: Tally = Tally {},
  wanted: Int = 0,
  mine: Int = 0,
  can_take_back: Bool = false,
  can_undo: Bool = false,
  out_of_reach: Int = 0,
  caption: Caption? = none,
}

pub fn Report.new(world: World) -> Report {
  jukebox = world.jukebox
  playing = Deck.all.map(deck => jukebox.first_in(:turntable(deck, :platter)))
  mine_waiting = jukebox.requests.count_mine()
  Report {
    playing,
    is_playing_mine: playing.map(
      on_platter => on_platter is some(record) and jukebox.is_mine(record)
    ),
    tally: jukebox.tally,
    wanted: jukebox.requests.waiting.size
      + jukebox.errands.count((_, errand) => not errand.is_played),
    mine: mine_waiting + jukebox.errands.count((_, errand) => errand.is_mine()),
    can_take_back: mine_waiting > 0,
    can_undo: jukebox.can_undo(),
    out_of_reach: jukebox.requests.waiting.count((_, request) => not request.is_in_reach),
    caption: world.followed.map(record => Caption {
      title: "{titles.song(record)}, by {titles.artist(record)}",
      commentary: ride.commentary(jukebox, record),
    }),
  }
}
