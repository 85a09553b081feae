// Who has written, and who is still to. The host drags the line into order here.
import avatar { Avatar }
import extra/sortable { Sortable }
import ../../share/directions { isolated }
import ../../src/line
import ../../src/tales { Player, ShownTale }
import ./line_buttons { LeaveButton, PutOffButton, RemoveButton }
import ./viewer
import ./words

pub view OrderOfPlay(tale: ShownTale) {
  <section class="card stack">
    <h2>"Order of play"</h2>
    <ul class="players">
      <li><PlayerRow player={tale.host} note="Wrote the opening"/></li>
      for at, player in tale.retellers {
        <li><PlayerRow player={player} note="Added the {words.ordinal(at + 4)} bone"/></li>
      }
      if tale.holder is some(holder) {
        <li class="holder">
          <PlayerRow player={holder} note="Has the bones"/>
          if tale.host.is_me { <RemoveButton tale={tale} player={holder}/> }
        </li>
      }
    </ul>
    if tale.holder is some(holder)
        and (holder.is_me or tale.host.is_me)
        and not tale.waiting.is_empty() {
      <PutOffButton tale={tale} holder={holder}/>
    }
    if tale.waiting.is_empty() {
      if tale.stage is :gathering {
        <p class="muted">"Friends will line up here as they join."</p>
      }
    } else if tale.host.is_me {
      <MovableLine tale={tale}/>
    } else {
      <ul class="players">
        for at, player in tale.waiting {
          <li><PlayerRow player={player} note={place_in_line(at)}/></li>
        }
      </ul>
    }
    if not tale.readers.is_empty() { <Readers tale={tale}/> }
    if viewer.may_leave(tale) {
      <LeaveButton tale={tale}/>
    }
  </section>
}

// For an ending, whose versions only name their writers.
pub view NonWriters(tale: ShownTale) {
  if not (tale.waiting + tale.readers).is_empty() {
    <section class="card stack non-writers">
      <h2>"Also in this tale"</h2>
      <p class="muted">"They can read every version too."</p>
      <ul class="players">
        for player in tale.waiting {
          <li><PlayerRow player={player} note="Didn't get a turn"/></li>
        }
        for player in tale.readers {
          <li><PlayerRow player={player} note="Ran out of time"/></li>
        }
      </ul>
    </section>
  }
}

view Readers(tale: ShownTale) {
  <ul class="players readers" aria-label="Readers">
    for player in tale.readers {
      <li>
        <PlayerRow player={player} note="Ran out of time"/>
        if tale.host.is_me {
          <button
            class="small"
            aria-label="Put back {player.name}"
            on.click={await Server.line.put_back(tale.id, player.id)}
          >
            "Put back"
          </button>
          <RemoveButton tale={tale} player={player}/>
        }
      </li>
    }
  </ul>
}

fn place_in_line(at: Int) -> Text { "{words.ordinal(at + 1)} in line" }

view MovableLine(tale: ShownTale) {
  live friends = with_unsaved_moves(tale.waiting, Server.line.move.pending.map(call => {
    (copy call.args.friend_id, copy call.args.before)
  }))

  <Sortable
    items={@friends}
    id={player => player.id}
    name={player => player.name}
    label="The line"
    on.move={Server.line.move(tale.id, value.id, value.before)}
  >
    view row(player) {
      <PlayerRow player={player} note={place_in_line(@friends.find(player) else 0)}/>
      <RemoveButton tale={tale} player={player}/>
    }
  </Sortable>
  if @friends.size > 1 { <p class="muted hint">"Drag your friends into order."</p> }
}

// Without this, a dropped row would jump back until the server had answered.
fn with_unsaved_moves(saved: [Player], moves: [(Text, Text?)]) -> List<Player> {
  var players = saved.list()
  for (id, before) in moves {
    moved = players.remove(players.find_where(player => player.id == id) else continue)
    players.insert(players.find_where(player => player.id == before) else players.size, moved)
  }

  players
}

view PlayerRow(player: Player, note: Str) {
  <div class="player">
    <Avatar name={player.name}/>
    <div>
      <span class="player-name">{isolated(player.name)}</span>
      if player.is_me { <span class="muted">" (you)"</span> }
      <small class="player-note">{note}</small>
    </div>
  </div>
}
