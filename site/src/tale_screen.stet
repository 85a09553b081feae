// A tale's own screen.
import icons { Icon }
import ../../share/directions { isolated }
import ../../src/tales { ShownTale }
import ./host_menu { HostMenu }
import ./invitation { InvitationLink }
import ./layout { Shell }
import ./order_of_play { NonWriters, OrderOfPlay }
import ./progress { Progress }
import ./reveal { Exhibit, Reveal }
import ./story { Story }
import ./time_limit { LimitCard, MissNotice }
import ./viewer
import ./workbench { Workbench }

view TaleScreen(id: Text, edit show: Exhibit = :skeleton) at "/tales/{id}" in Shell {
  live tale = await Server.tales.one(id)

  <title>{isolated(@tale.title)}</title>
  <nav id="top-of-tale">
    <a class="with-icon back" href="/"><Icon name={icons.arrow_left}/>"Your tales"</a>
  </nav>
  <header class="tale-header">
    <hgroup>
      <h1>{isolated(@tale.title)}</h1>
      <p>"Hosted by {isolated(@tale.host.name)}"</p>
    </hgroup>
    if @tale.host.is_me { <HostMenu tale={@tale}/> }
  </header>
  <MissNotice tale={@tale}/>
  if @tale.stage is :ended {
    <Reveal title={@tale.title} tellings={@tale.tellings} show={edit @show}/>
    <NonWriters tale={@tale}/>
  } else {
    <Relay tale={@tale}/>
  }
}

view Relay(tale: ShownTale) {
  <div class="with-sidebar">
    <div class="stack">
      if viewer.is_holder(tale.holder) { <Workbench tale={tale}/> } else { <Progress tale={tale}/> }
      if tale.code is some(code) { <InvitationLink tale_id={tale.id} code={code}/> }
      if not tale.my_version.is_empty() { <OwnVersion tale={tale}/> }
    </div>
    <div class="stack">
      <OrderOfPlay tale={tale}/>
      <LimitCard tale={tale}/>
    </div>
  </div>
}

view OwnVersion(tale: ShownTale) {
  <section class="card stack">
    <div class="row">
      <h2>
        if tale.host.is_me { "Your opening" } else { "Your version" }
      </h2>
      if tale.stage is :gathering {
        <a class="button ghost small end" href="/tales/{tale.id}/opening">
          <Icon name={icons.pencil}/>"Edit"
        </a>
      }
    </div>
    <div class="own-version"><Story sentences={tale.my_version}/></div>
    <p class="muted with-icon">
      <Icon name={icons.lock}/>"Only you can read this until the relay ends."
    </p>
  </section>
}
