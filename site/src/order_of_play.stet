// Who has written, and who is still to.
import avatar { Avatar }
import ../../src/tales { Player, ShownTale }

pub view OrderOfPlay(tale: ShownTale) {
  <section class="card stack">
    <h2>"Order of play"</h2>
    <ul class="players">
      <li><PlayerRow player={tale.host} note="Wrote the opening"/></li>
      for player in tale.waiting {
        <li><PlayerRow player={player} note="Waiting"/></li>
      }
    </ul>
  </section>
}

view PlayerRow(player: Player, note: Str) {
  <div class="player">
    <Avatar name={player.name}/>
    <div>
      <span class="player-name">{player.name}</span>
      if player.is_me { <span class="muted">" (you)"</span> }
      <small class="player-note">{note}</small>
    </div>
  </div>
}
