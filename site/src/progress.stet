// How far the relay has got, for someone who isn't writing.
import icons { Icon }
import widgets/relative_time { RelativeTime }
import ../../share/directions { isolated }
import ../../src/tales { Player, ShownTale }
import ../../src/turns
import ./time_limit { TimeLeft }

pub view Progress(tale: ShownTale) {
  <section class="plate dark stack">
    if tale.holder is some(holder) {
      <Running tale={tale} holder={holder}/>
    } else if tale.host.is_me {
      <ReadyToStart tale={tale}/>
    } else {
      <h2>"Waiting for {isolated(tale.host.name)} to start"</h2>
      <p class="outlook">"The first three bones are written. {outlook(tale)}"</p>
    }
  </section>
}

view ReadyToStart(tale: ShownTale) {
  <h2>"Three bones are ready"</h2>
  <p class="outlook">
    if tale.waiting.first() is some(first) {
      "{isolated(first.name)} will get them first. Latecomers can still join the end of the line."
    } else if not tale.readers.is_empty() {
      "Nobody is in line. Put back someone who ran out of time, or send the link below to more friends."
    } else {
      "Send the link below to your friends. You can start once one of them has joined."
    }
  </p>
  <div>
    <button
      class="primary"
      disabled={tale.waiting.is_empty()}
      on.click={await Server.turns.start(tale.id)}
    >
      <Icon name={icons.shuffle}/>"Start the relay"
    </button>
  </div>
}

view Running(tale: ShownTale, holder: Player) {
  <h2>"{isolated(holder.name)} has the bones"</h2>
  <div class="rattle" role="img" aria-label="{tale.bone_count} bones">
    for at in 0..tale.bone_count {
      <span style.rotate="{at * 67 % 180}deg" style.animation-delay="{at * 130}ms">
        <Icon name={icons.bone}/>
      </span>
    }
  </div>
  <p class="outlook">{outlook(tale)}</p>
  if tale.deadline is some(deadline) { <TimeLeft deadline={deadline}/> }
  <p class="muted">"This turn began " <RelativeTime at={tale.since} is_past={true}/> "."</p>
}

// What the viewer has to look forward to.
fn outlook(tale: ShownTale) -> Text {
  if tale.holder is none and tale.waiting.is_empty() { return "Nobody is in line." }
  writing_now = if tale.holder is none { 0 } else { 1 }
  my_place = tale.waiting.find_where(player => player.is_me)
    else return "{(tale.waiting.size + writing_now).with_noun("turn", "turns")} to go."
  match my_place + writing_now {
    0 => "You're first."
    1 if writing_now == 1 => "You're next."
    ahead => "{ahead.with_noun("writer comes", "writers come")} before you."
  }
}
