// The buttons that take someone out of their place in line. Each asks first.
import icons { Icon }
import router
import widgets/dialog
import ../../share/directions { isolated }
import ../../src/line
import ../../src/tales { Player, ShownTale }
import ./viewer

pub view PutOffButton(tale: ShownTale, holder: Player) {
  live label = if holder.is_me {
    "Take my turn later"
  } else {
    "Skip {isolated(holder.name)} for now"
  }

  <div>
    <button
      class="small wraps"
      on.click={
        who = if holder.is_me { "You" } else { isolated(holder.name) }
        detail = "{who} will go to the end of the line, and the bones will pass on as they are."
        if await dialog.confirm("{@label}?", detail: detail, accept: "Pass the bones on") {
          await Server.line.put_off(tale.id, holder.id)
        }
      }
    >
      <Icon name={icons.skip_forward}/>{@label}
    </button>
  </div>
}

pub view RemoveButton(tale: ShownTale, player: Player) {
  <button
    class="ghost icon"
    aria-label="Remove {player.name}"
    on.click={
      is_reader = tale.readers.has(player)
      loss = if is_reader { "They won't read the ending" } else { "They'll lose their turn" }
      detail = "{loss}, and will need a new link to come back."
      if await confirm_exit(tale, is_reader, "Remove", player.name, detail) is :yes(was_warned) {
        await Server.line.remove(tale.id, player.id, may_end_relay: was_warned)
      }
    }
  >
    <Icon name={icons.x}/>
  </button>
}

pub view LeaveButton(tale: ShownTale) {
  <div>
    <button
      class="ghost small"
      on.click={
        is_reader = viewer.is_reader(tale)
        loss = if is_reader { "You" } else { "You'll give up your turn, and" }
        detail = "{loss} won't see how it comes out."
        if await confirm_exit(tale, is_reader, "Leave", tale.title, detail) is :yes(was_warned) {
          await Server.line.leave(tale.id, may_end_relay: was_warned)
          router.replace("/")
        }
      }
    >
      "Leave this tale"
    </button>
  </div>
}

type Answer = no | yes(was_warned: Bool)

// Asks before someone goes out of the tale, with a warning if that will end the relay.
fn confirm_exit(tale: ShownTale, is_reader: Bool, verb: Str, name: Str, loss: Str) -> Answer {
  is_last_turn = not is_reader and tale.waiting.is_empty() and not tale.retellers.is_empty()
  warning = if is_last_turn { " That was the last turn, so the relay will end." } else { "" }
  (question, detail) = ("{verb} {isolated(name)}?", "{loss}{warning}")
  is_sure = await dialog.confirm(question, detail: detail, accept: verb, is_destructive: true)
  if is_sure { :yes(was_warned: is_last_turn) } else { :no }
}
