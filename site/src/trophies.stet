// The row of cliffs, and the medals that have been won on them.
import icons { Icon }
import widgets/tabs
import widgets/toasts
import ./bests { Offer }
import ./cliffs { cliffs }
import ./clock { seconds }
import ./design { Design }
import ./editor
import ./medals { Medal, Score, medals_for }
import ./playback
import ./session
import ./workshop

const positions = List.filled_by(cliffs.size, index => Int(index))

pub fn go_to_cliff(index: Int) {
  if index == session.cliff_index { return }
  editor.cancel()
  playback.reset()
  session.open_cliff(index)
}

pub view CliffTabs() {
  <tabs.Tabs
    id="cliffs"
    class="cliffs"
    aria-label="Cliffs"
    items={positions}
    selected={session.cliff_index}
    on.select={go_to_cliff(value)}
  >
    view label(index) { {cliffs[index].name} <Pips index={index}/> }
  </tabs.Tabs>
}

view Pips(index: Int) {
  live won = medals_for(cliffs[index], session.bests.get(index)?.record)

  <span class="pips" role="img" aria-label={@won.size.with_noun("medal")}>
    for medal in Medal.all { <span class.won={@won.has(medal)}></span> }
  </span>
}

table icon_for(medal: Medal) -> icons.Drawing {
  :summit  => icons.mountain
  :swift   => icons.timer
  :thrifty => icons.cog
}

fn goal(medal: Medal) -> Text {
  match medal {
    :summit => "Get a hoof on top"
    :swift => "Beat Gerald’s {seconds(workshop.cliff.climber_ticks)}"
    :thrifty => "Use {workshop.cliff.budget} cogs or fewer"
  }
}

fn in_words(score: Score) -> Text { "{seconds(score.ticks)}, {score.cost} cogs" }

// On a phone the board is out of sight from here, so the page says what has happened.
fn bring_back(design: Design) {
  if design == workshop.design { return }
  editor.adopt(design)
  toasts.show("That ibex is back on the board.")
}

view BringBack(offer: Offer) {
  <button on.click={bring_back(offer.win.design)}>
    <Icon name={icons.history}/>
    <span>
      <span class="result">"{offer.title.label} {in_words(offer.win.score)}"</span>
      " "
      <span class="muted">"Bring back this design"</span>
    </span>
  </button>
}

pub view Medals() {
  live best = session.bests.get(session.cliff_index)
  live won = medals_for(workshop.cliff, @best?.record)
  live offers = @best?.offers() else []

  <section class="panel" id="medals">
    <h2>
      "Medals"
      if @best is some(best) and not best.is_all_on_offer() {
        <small class="result">"Best {in_words(best.record)}"</small>
      }
    </h2>
    for offer in @offers { <BringBack offer={offer}/> }
    <ul>
      for medal in Medal.all {
        <li class.won={@won.has(medal)}>
          <span
            class="medal"
            role="img"
            aria-label={if @won.has(medal) { "Won" } else { "Not won" }}
          >
            <Icon name={icon_for(medal)}/>
          </span>
          {goal(medal)}
        </li>
      }
    </ul>
  </section>
}
