// The first screen lists the tales that someone is in.
import icons { Icon }
import ../../src/tales { ListedTale }
import ./layout { Shell }

view Home() at "/" in Shell {
  live mine = await Server.tales.mine()

  <header>
    <h1>"Your tales"</h1>
    <a class="button primary" href="/new"><Icon name={icons.feather}/>"Begin a tale"</a>
  </header>
  if @mine.is_empty() {
    <div class="empty">
      <Icon name={icons.bone}/>
      <h2>"No bones yet"</h2>
      <p>"Begin a tale and invite your friends, or open a link that one of them has sent you."</p>
    </div>
  }
  <ul class="tale-cards">
    for tale in @mine { <TaleCard tale={tale}/> }
  </ul>
}

view TaleCard(tale: ListedTale) {
  <li class="card tale-card">
    <h3><a href="/tales/{tale.id}">{tale.title}</a></h3>
    <p class="muted">"Hosted by {tale.host}"</p>
  </li>
}
