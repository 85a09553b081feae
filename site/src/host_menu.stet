// A host's ways to stop a tale.
import calls
import icons { Icon }
import router
import widgets/dialog
import widgets/menus
import ../../share/directions { isolated }
import ../../src/endings
import ../../src/tales { ShownTale }

pub view HostMenu(tale: ShownTale) {
  live decision = calls.deciding_on(tale.bone_count)

  action end_early() {
    skip if running

    detail = "Everyone will be able to read every version, and those in line will miss their turn."
    if await dialog.confirm("End the relay now?", detail: detail, accept: "End it") {
      await Server.endings.end_early(tale.id, @decision.seen)
    }
  }

  action delete() {
    skip if running

    question = "Delete {isolated(tale.title)}?"
    detail = "Every version will be gone, for everyone."
    if await dialog.confirm(question, detail: detail, accept: "Delete", is_destructive: true) {
      await Server.endings.delete(tale.id, @decision.seen)
      router.replace("/")
    }
  }

  <menus.Menu class="ghost icon" aria-label="Host's options">
    view label() { <Icon name={icons.ellipsis}/> }
    if tale.stage is :running and not tale.retellers.is_empty() {
      <menus.MenuItem on.click={end_early()}>"End the relay now"</menus.MenuItem>
    }
    <menus.MenuItem class="danger" on.click={delete()}>"Delete this tale"</menus.MenuItem>
  </menus.Menu>
}
