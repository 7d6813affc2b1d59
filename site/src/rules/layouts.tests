import ./routes { Routes }
import ./laying
import ./track { Track }
import ./wall { Deck, Record }

test "each layout is laid unbroken, and joins all its rails to all the turntables" {
  layout = each(Layout.arches, Layout.serpent, Layout.sunburst)
  var tracks = List<Track>()
  for line in layout.lines() { tracks.append(laying.tracks_along(line, tracks)) }
  expect tracks.size == layout.lines().size

  network = Routes(tracks)
  for laid in tracks {
    record = Record.under(laid.points[0]) else panic("rails keep out of the niches")
    for deck in Deck.all {
      expect network.next_leg(record, :slot, :turntable(deck, :waiting)) is not none
    }
  }
}
