// Where a host writes a tale's opening, and rewrites it.
import editing { Draft }
import router
import ../../src/openings { Opening }
import ./layout { Field, Shell }

view NewTale() at "/new" in Shell {
  var draft = Draft<Opening>.blank()

  <title>"Begin a tale"</title>
  <hgroup>
    <h1>"Begin a tale"</h1>
    <p>"Write its first three sentences. Your friends will get them in a heap."</p>
  </hgroup>
  <form
    class="card reading-width"
    edits={edit @draft}
    key={1}
    on.submit={
      id = await Server.openings.create(form)
      router.replace("/tales/{id}")
    }
  >
    <OpeningFields draft={edit @draft}/>
    <footer><button class="primary">"Begin the tale"</button></footer>
  </form>
}

view OpeningEditor(id: Text) at "/tales/{id}/opening" in Shell {
  live opening = await Server.openings.mine(id)
  var draft = Draft.of(@opening)

  <title>"Edit your opening"</title>
  <h1>"Edit your opening"</h1>
  <form
    class="card reading-width"
    edits={edit @draft}
    key={id}
    on.submit={
      await Server.openings.rewrite(id, form)
      router.return_to("/tales/{id}")
    }
  >
    <OpeningFields draft={edit @draft}/>
    <footer>
      <button class="primary">"Save"</button>
      <button type="button" on.click={router.return_to("/tales/{id}")}>"Cancel"</button>
    </footer>
  </form>
}

view OpeningFields(edit draft: Draft<Opening>) {
  <div>
    <Field
      label="Title"
      value={edit @draft.title}
      aria-describedby="title-hint"
      autocomplete="off"
      dir="auto"
      autofocus
    />
    <small id="title-hint" class="muted">
      "Optional. Without one, the tale goes by its first sentence, but your friends see “Untitled tale” until the relay ends."
    </small>
  </div>
  <SentenceField
    label="First sentence"
    value={edit @draft.first}
    placeholder="Nobody had rung the bell in years."
  />
  <SentenceField
    label="Second sentence"
    value={edit @draft.second}
    placeholder="Marta found a key in her soup."
  />
  <SentenceField
    label="Third sentence"
    value={edit @draft.third}
    placeholder="The goat knew more than it let on."
  />
  <p class="muted">"The best bones are those that could fit together in more than one way."</p>
}

view SentenceField(label: Str, ...textarea) {
  <div>
    <label>
      {label} <textarea class="sentence-field" rows="1" dir="auto" required ...></textarea>
    </label>
  </div>
}
