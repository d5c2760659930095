// The Clockwork Ibex: build a leg, and see whether four of them can climb a cliff.
import widgets/toasts
import widgets/tooltips
import ./bench { Bench }
import ./receipt { Receipt }
import ./stage { Stage }
import ./timing { Timing }

view Page() {
  <div class="game dark">
    <header><h1>"The Clockwork Ibex"</h1></header>
    <main>
      <Bench/>
      <aside><Timing/><Receipt/></aside>
      <Stage/>
    </main>
    <toasts.ToastList/>
    <tooltips.Tooltips/>
  </div>
}
