import icons { Icon }
import widgets/menus
import ./editor
import ./patterns { Pattern }
import ./session
import ./tools { Tool }
import ./workshop

table icon_for(tool: Tool) -> icons.Drawing {
  :move   => icons.move
  :rod    => icons.slash
  :anchor => icons.bolt
  :hoof   => icons.footprints
  :erase  => icons.eraser
  :scout  => icons.binoculars
}

pub view Toolbar() {
  <div class="toolbar">
    <div class="segmented" role="group" aria-label="Tools">
      for tool in Tool.all {
        <button aria-pressed={editor.tool == tool} on.click={editor.choose(tool)}>
          <Icon name={icon_for(tool)}/>{tool.label}
        </button>
      }
    </div>
    <div class="actions">
      <button
        class="ghost icon"
        aria-label="Reverse the crank"
        data-tip="Reverse the crank"
        on.click={editor.reverse_crank()}
      >
        <Icon name={if workshop.leg.is_clockwise { icons.refresh_cw } else { icons.refresh_ccw }}/>
      </button>
      <button
        class="ghost icon"
        aria-label="Undo"
        data-tip="Undo"
        disabled={not session.history.can_undo()}
        on.click={editor.undo()}
      >
        <Icon name={icons.undo_2}/>
      </button>
      <button
        class="ghost icon"
        aria-label="Redo"
        data-tip="Redo"
        disabled={not session.history.can_redo()}
        on.click={editor.redo()}
      >
        <Icon name={icons.redo_2}/>
      </button>
    </div>
  </div>
}

pub view PatternBook() {
  <menus.Menu class="small">
    view label() { <Icon name={icons.book_open}/>"Pattern book" }
    for pattern in Pattern.all {
      <menus.MenuItem on.click={editor.start_from(pattern)}>{pattern.label}</menus.MenuItem>
    }
  </menus.Menu>
}
