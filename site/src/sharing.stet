// Links that carry a cliff, a leg and its timing to a friend.
import browser
import icons { Icon }
import router
import widgets/toasts
import ./cliffs { cliffs }
import ./design { Design }
import ./notation { read_gait, read_leg, write_gait, write_leg }
import ./session
import ./workshop

fn link() -> Text {
  Design { leg, gait } = workshop.design
  query = "cliff={session.cliff_index + 1}&leg={write_leg(leg)}&timing={write_gait(gait)}"
  "{window.origin}{Window.address().cut('#').0.cut('?').0}?{query}"
}

action copy_link() {
  skip if running

  if await Clipboard.write(link()) {
    toasts.show("Copied a link to this ibex.", kind: :success)
  } else {
    toasts.show("This browser wouldn’t copy the link.", kind: :error)
  }
}

fn read_link() -> (Int, Design)? {
  number = try router.query("cliff")?.to_int()
  if not (1 <= number <= cliffs.size) { return none }
  leg = try read_leg(try router.query("leg"))
  (number - 1, Design { leg, gait: try read_gait(try router.query("timing")) })
}

task open_link {
  if router.query("leg") is none { return }
  if read_link() is some((cliff, design)) {
    session.open_cliff(cliff)
    session.borrow(design)
    toasts.show("This ibex came with the link. Undo brings back your own.")
  } else {
    toasts.show("The ibex in that link is damaged.", kind: :error)
  }

  // Otherwise a reload would lay the link's design over whatever has been made of it since.
  router.replace("?")
}

pub view ShareButton() {
  <button
    class="ghost icon"
    aria-label="Copy a link"
    data-tip="Copy a link to this ibex"
    on.click={copy_link()}
  >
    <Icon name={icons.link}/>
  </button>
}
