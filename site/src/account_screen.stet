// A user's own account.
import editing { Draft }
import widgets/toasts
import ../../src/account
import ../../src/news
import ./layout { Field, Shell }

view AccountScreen() at "/account" in Shell {
  live name = await Server.account.my_name()
  live wants_news = await Server.news.is_wanted()
  var draft = Draft.of(@name)

  <title>"Your account"</title>
  <h1>"Your account"</h1>
  <form
    class="card reading-width"
    edits={edit @draft}
    key={1}
    on.submit={
      await Server.account.rename(form)
      toasts.show("Your name has been changed.", kind: :success)
    }
  >
    <Field label="The name that your friends see" value={edit @draft} dir="auto" required/>
    <button>"Change name"</button>
  </form>
  <div class="card reading-width">
    <label>
      <input
        type="checkbox"
        role="switch"
        checked={Server.news.set_wanted.pending.last()?.args.is_wanted else @wants_news}
        on.change={Server.news.set_wanted(checked)}
      />
      "Email me when it's my turn, and when a relay ends"
    </label>
    <small class="muted">"This also covers reminders, and news of a missed turn."</small>
  </div>
  <PasswordForm/>
}

view PasswordForm() {
  var is_changed = false

  <form
    class="card reading-width"
    on.submit={
      @is_changed = false
      await Server.account.change_password(form)
      form.reset()
      @is_changed = true
    }
  >
    <Field
      label="Current password"
      name="old_password"
      type="password"
      required
      autocomplete="current-password"
    />
    <Field
      label="New password"
      name="new_password"
      type="password"
      required
      autocomplete="new-password"
    />
    <button>"Change password"</button>
    <p role="status">
      if @is_changed { "Your password has been changed." }
    </p>
  </form>
}
