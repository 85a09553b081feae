// A tale's own screen.
import icons { Icon }
import ../../src/tales { ShownTale }
import ./layout { Shell }

view TaleScreen(id: Text) at "/tales/{id}" in Shell {
  live tale = await Server.tales.one(id)

  <title>{@tale.title}</title>
  <hgroup>
    <h1>{@tale.title}</h1>
    <p>"Hosted by {@tale.host}"</p>
  </hgroup>
  if not @tale.my_version.is_empty() { <OwnVersion tale={@tale}/> }
}

view OwnVersion(tale: ShownTale) {
  <section class="card stack">
    <div class="row">
      <h2>"Your opening"</h2>
      <a class="button ghost small end" href="/tales/{tale.id}/opening">
        <Icon name={icons.pencil}/>"Edit"
      </a>
    </div>
    <p class="story own-version">{tale.my_version.join(" ")}</p>
    <p class="muted with-icon">
      <Icon name={icons.lock}/>"Only you can read this until the relay ends."
    </p>
  </section>
}
