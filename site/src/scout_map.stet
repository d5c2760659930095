// The Scout's map, with a button for each change that it tries.
import icons { Icon }
import ./handles { name_of }
import ./scout
import ./scout_words { conclusion, describe }
import ./survey { Survey }
import ./trial { Change, Mark, Outcome }

pub view ScoutMap() {
  if scout.survey is some(survey) {
    <section id="scout" class="panel" aria-label="Scout’s map">
      <header>
        <h2>{title(survey.present)}</h2>
        <button class="ghost icon" aria-label="Close the map" on.click={scout.close()}>
          <Icon name={icons.x}/>
        </button>
      </header>
      <Marks survey={survey}/>
      <p id="conclusion" role="status">{conclusion(survey)}</p>
      <Legend/>
    </section>
  }
}

fn title(present: Change) -> Text {
  match present {
    :move(pin, x, y) => "{name_of(pin)} at ({x}, {y})"
    :delay(limb, degrees) => "{limb.label}, {degrees}° late"
  }
}

view Marks(survey: Survey) {
  live best = survey.best()

  <div id="marks" role="group" aria-label="Marks">
    for index, change in survey.changes key index {
      mark: read Mark? = survey.marks.get(change)
      label = describe(survey, change)
      <button
        id="mark-{index}"
        class="plain mark {kind_of(mark)}"
        class.present={change == survey.present}
        class.best={change == @best}
        aria-current={change == survey.present}
        aria-label={if change == @best { "{label}, the best" } else { label }}
      >
        if mark is some(:tried(outcome, _, _)) { <Sign outcome={outcome}/> }
      </button>
    }
  </div>
}

table kind_of(mark: read Mark?) -> Literal {
  none                              => "untried"
  some(:barred(_))                  => "barred"
  some(:tried(:summit(_, _), _, _)) => "summit"
  some(:tried(:jam(_), _, _))       => "jam"
  some(:tried(:ledge(0, _), _, _))  => "ground"
  some(:tried(:ledge(_, _), _, _))  => "ledge"
}

view Sign(outcome: Outcome) {
  match outcome {
    :summit(medals, _) => <span><Icon name={icons.star}/>{medals}</span>
    :jam(_) => <span><Icon name={icons.x}/></span>
    :ledge(highest, hit_icicles) => <span class.icy={hit_icicles}>
      {highest}
      if hit_icicles { <Icon name={icons.snowflake}/> }
    </span>
  }
}

view Legend() {
  <ul class="legend">
    <li><i class="mark summit"><span><Icon name={icons.star}/>"2"</span></i>"summit, medals"</li>
    <li><i class="mark ledge">"4"</i>"ledge"</li>
    <li><i class="mark ground">"0"</i>"ground"</li>
    <li>
      <i class="mark ledge"><span class="icy"><Icon name={icons.snowflake}/></span></i>"icicles"
    </li>
    <li><i class="mark jam"><span><Icon name={icons.x}/></span></i>"jam"</li>
    <li><i class="mark barred"></i>"barred"</li>
    <li><i class="mark present"></i>"present"</li>
    <li><i class="mark best"></i>"best"</li>
  </ul>
}
