// The top of the jukebox: its name, its counters, and a title strip for each turntable.
import icons { Icon }
import ./controls
import ./report { Report }
import ./rules/wall { Deck, Record }
import ./titles

pub view Marquee(report: Report) {
  <header>
    <hgroup>
      <h1>"Arms of the Endless Jukebox"</h1>
      <p class="counters muted">
        <Counter count={report.wanted} label="wanted"/>
        <Counter count={report.tally.played} label="played"/>
        <Counter count={report.tally.relayed} label="relayed"/>
        <Counter count={report.tally.carried} label="carried"/>
        <span class="mine">
          <Icon name={icons.diamond}/><b>{report.mine.with_commas()}</b>" mine"
        </span>
      </p>
    </hgroup>
    <div class="strips">
      for deck in Deck.all {
        <TitleStrip
          deck={deck}
          playing={report.playing[Int(deck)]}
          is_mine={report.is_playing_mine[Int(deck)]}
        />
      }
    </div>
  </header>
}

view Counter(count: Int, label: Str) {
  <span><b>{count.with_commas()}</b>" {label}"</span>
}

view TitleStrip(deck: Deck, playing: Record?, is_mine: Bool) {
  <button
    class="plain strip deck-{deck.name}"
    aria-pressed={controls.deck == deck}
    data-tip="Brush requests for {deck.title} alone"
    on.click={controls.toggle_deck(deck)}
  >
    <b>{playing.map(record => titles.song(record)) else "· · ·"}</b>
    <small>
      if is_mine {
        <strong class="mine"><Icon name={icons.diamond}/>"Mine "</strong>
      }
      {playing.map(record => titles.artist(record)) else "{deck.title} is silent"}
    </small>
  </button>
}
