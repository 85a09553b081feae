// The buttons that take someone out of their place in line. Each asks first.
import icons { Icon }
import router
import widgets/dialog
import ../../share/directions { isolated }
import ../../src/line
import ../../src/tales { Player, ShownTale }

pub view PutOffButton(tale: ShownTale, holder: Player) {
  live label = if holder.is_me {
    "Take my turn later"
  } else {
    "Skip {isolated(holder.name)} for now"
  }

  <div>
    <button
      class="small wraps"
      on.click={
        who = if holder.is_me { "You" } else { isolated(holder.name) }
        detail = "{who} will go to the end of the line, and the bones will pass on as they are."
        if await dialog.confirm("{@label}?", detail: detail, accept: "Pass the bones on") {
          await Server.line.put_off(tale.id, holder.id)
        }
      }
    >
      <Icon name={icons.skip_forward}/>{@label}
    </button>
  </div>
}

pub view RemoveButton(tale: ShownTale, player: Player) {
  <button
    class="ghost icon"
    aria-label="Remove {player.name}"
    on.click={
      is_reader = tale.readers.has(player)
      is_last = not is_reader and is_last_turn(tale)
      loss = if is_reader { "They won't read the ending" } else { "They'll lose their turn" }
      detail = "{loss}, and will need a new link to come back.{warning(is_last)}"
      question = "Remove {isolated(player.name)}?"
      if await dialog.confirm(question, detail: detail, accept: "Remove", is_destructive: true) {
        await Server.line.remove(tale.id, player.id, may_end_relay: is_last)
      }
    }
  >
    <Icon name={icons.x}/>
  </button>
}

pub view LeaveButton(tale: ShownTale) {
  <div>
    <button
      class="ghost small"
      on.click={
        is_reader = tale.readers.any(player => player.is_me)
        is_last = not is_reader and is_last_turn(tale)
        loss = if is_reader { "You" } else { "You'll give up your turn, and" }
        detail = "{loss} won't see how it comes out.{warning(is_last)}"
        question = "Leave {isolated(tale.title)}?"
        if await dialog.confirm(question, detail: detail, accept: "Leave", is_destructive: true) {
          await Server.line.leave(tale.id, may_end_relay: is_last)
          router.replace("/")
        }
      }
    >
      "Leave this tale"
    </button>
  </div>
}

fn is_last_turn(tale: ShownTale) -> Bool {
  tale.waiting.is_empty() and not tale.retellers.is_empty()
}

fn warning(is_last: Bool) -> Str {
  if is_last { " That was the last turn, so the relay will end." } else { "" }
}
