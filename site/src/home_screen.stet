// The first screen lists the tales that someone is in, beginning with those that wait on them.
import icons { Icon }
import widgets/relative_time { RelativeTime }
import ../../share/directions { isolated }
import ../../src/tales { ListedTale }
import ./layout { Shell }
import ./time_limit { TimeLeft }
import ./viewer

table Shelf | heading: Str {
  your_turn | "Your turn"
  under_way | "Under way"
  finished  | "Finished"
}

fn shelf_for(tale: ListedTale) -> Shelf {
  if viewer.is_holder(tale.holder) { return :your_turn }
  if tale.stage is :ended { :finished } else { :under_way }
}

view Home() at "/" in Shell {
  live mine = await Server.tales.mine()

  if @mine.any(tale => shelf_for(tale) is :your_turn) { <title>"Your turn!"</title> }
  <header>
    <h1>"Your tales"</h1>
    <a class="button primary" href="/new"><Icon name={icons.feather}/>"Begin a tale"</a>
  </header>
  if @mine.is_empty() {
    <div class="empty">
      <Icon name={icons.bone}/>
      <h2>"No bones yet"</h2>
      <p>"Begin a tale and invite your friends, or open a link that one of them has sent you."</p>
      <a href="/example">"See a finished skeleton"</a>
    </div>
  }
  <div class="shelves">
    for shelf in Shelf.all key shelf {
      on_shelf = @mine.filter(tale => shelf_for(tale) == shelf)
      if on_shelf.is_empty() { continue }
      <div class="shelf">
        <h2>{shelf.heading}</h2>
        <ul class="tale-cards">
          for tale in on_shelf { <TaleCard tale={tale}/> }
        </ul>
      </div>
    }
  </div>
}

view TaleCard(tale: ListedTale) {
  <li class={if shelf_for(tale) is :your_turn { "tale-card plate dark" } else { "tale-card card" }}>
    <h3><a href="/tales/{tale.id}">{isolated(tale.title)}</a></h3>
    <p class="standing">{standing(tale)}</p>
    if tale.deadline is some(deadline) { <TimeLeft deadline={deadline}/> }
    <div class="turns" role="img" aria-label="{tale.written} of {tale.people} have written">
      for at in 0..tale.people {
        <span class.taken={at < tale.written}><Icon name={icons.bone}/></span>
      }
    </div>
    <small class="muted">
      "Hosted by {isolated(tale.host)} · " <RelativeTime at={tale.since} is_past={true}/>
    </small>
  </li>
}

fn standing(tale: ListedTale) -> Text {
  if tale.holder is some(holder) {
    return if holder.is_me {
      "The bones are waiting for you"
    } else {
      "{isolated(holder.name)} has the bones"
    }
  }

  if tale.stage is :ended { return "See the skeleton of its {tale.written} versions" }
  if tale.people == 1 { return "Waiting for friends to join" }
  "Not started, with {(tale.people - 1 - tale.readers).with_noun("friend", "friends")} in line"
}
