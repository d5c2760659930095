// The Clockwork Ibex: build a leg, and see whether four of them can climb a cliff.
import widgets/tabs
import widgets/toasts
import widgets/tooltips
import ./bench { Bench }
import ./bests { win_of }
import ./commands
import ./help { Help }
import ./playback
import ./receipt { Receipt }
import ./scout_map { ScoutMap }
import ./session
import ./sharing { ShareButton }
import ./sound { SoundButton }
import ./stage { Stage }
import ./timing { Timing }
import ./trophies { CliffTabs, Medals }

// No handler or task records a score, or a design with it, that it didn't get from a climb.
claim before session.add_win(win) { win_of returned some(win) }

// The Scout's climbs have scores too, but only a climb that's played on the cliff records one.
claim never uses session.add_win except [playback.run_on_to]

view Page() {
  <div class="game dark" on.keydown={commands.hear(event)}>
    <header>
      <h1>"The Clockwork Ibex"</h1>
      <CliffTabs/>
      <div class="extras"><SoundButton/><ShareButton/><Help/></div>
    </header>
    <main>
      <tabs.Panel id="cliffs" class="desk">
        <Bench/>
        <div class="panels">
          <ScoutMap/>
          <aside><Timing/><Receipt/><Medals/></aside>
        </div>
        <Stage/>
      </tabs.Panel>
    </main>
    <toasts.ToastList/>
    <tooltips.Tooltips/>
  </div>
}
