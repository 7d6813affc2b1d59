// What the page says in words about the world.
import ./ride
import ./rules/jukebox { Tally }
import ./rules/wall { Deck, Record }
import ./titles
import ./world { World }

pub data Caption { title: Text, commentary: Text }

// `playing` has an entry for each turntable, and `waiting` counts all that's still to be played.
pub data Report {
  playing: List<Record?> = Deck.all.map(_ => none),
  tally: Tally = Tally {},
  waiting: Int = 0,
  out_of_reach: Int = 0,
  caption: Caption? = none,
}

pub fn Report.new(world: World) -> Report {
  machine = world.jukebox
  Report {
    playing: Deck.all.map(deck => machine.first_in(:turntable(deck, :platter))),
    tally: machine.tally,
    waiting: machine.requests.waiting.size
      + machine.errands.count((_, errand) => not errand.is_played),
    out_of_reach: machine.requests.waiting.count((_, request) => not request.is_in_reach),
    caption: world.followed.map(record => Caption {
      title: "{titles.song(record)}, by {titles.artist(record)}",
      commentary: ride.commentary(machine, record),
    }),
  }
}
