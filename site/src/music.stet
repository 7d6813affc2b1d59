// The sound of the turntables. Each record is a riff of its own, but they all share one scale and
// one beat, and each turntable has its own register, so any five of them make a band.
import browser
import shading { random }
import ./rules/wall { Deck, Record }

pub const beat = 220ms
const beats_per_riff = 8
const pentatonic = [0, 3, 5, 7, 10]

// In steps of the scale, above the A at 110 Hz.
table lowest_step(deck: Deck) -> Int {
  :mint   => 0
  :amber  => 4
  :azure  => 6
  :rose   => 9
  :violet => 12
}

// The note that a record has on this beat, in semitones, or none for a rest.
fn note_of(record: Record, deck: Deck, count: Int) -> Int? {
  seed = 2 * (record.cell() * beats_per_riff + count % beats_per_riff)
  if random(seed) > (if count % 2 == 0 { 0.55 } else { 0.25 }) { return none }
  step = lowest_step(deck) + (random(seed + 1) * 5).to_int_clamped(0, 4)
  step / pentatonic.size * 12 + pentatonic[step % pentatonic.size]
}

// `playing` has an entry for each turntable.
pub fn play_beat(audio: AudioContext, playing: [Record?], count: Int) {
  for deck in Deck.all {
    record = playing[Int(deck)] else continue
    if note_of(record, deck, count) is some(note) { pluck(audio, 110 * (F64(note) / 12).exp2()) }
  }
}

fn pluck(audio: AudioContext, frequency: F64) {
  now = audio.current_time
  (tone, volume) = (OscillatorNode(audio, frequency: frequency, type: :triangle), GainNode(audio))
  volume.gain.set_value_at_time(0, now)
  volume.gain.linear_ramp_to_value_at_time(1.6 / frequency.sqrt(), now + 0.008)
  volume.gain.exponential_ramp_to_value_at_time(0.0005, now + 0.9)
  tone.connect(volume)
  volume.connect(audio.destination)
  tone.start(now)
  tone.stop(now + 0.9)
}

test "a riff repeats, and keeps to the scale" (column: u8, deck: Deck, count: u16) {
  record = Record.in_cell(column, 30) else panic("shelf 30 has no niche")
  expect note_of(record, deck, count) == note_of(record, deck, Int(count) + 8)
  if note_of(record, deck, count) is some(note) { expect note % 12 is 0 | 3 | 5 | 7 | 10 }
}
