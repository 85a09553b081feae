// A form that asks for a link by email, and the form that the link opens.
import router
import ../../src/account
import ../../src/reset
import ./layout { Doorway, Field }

view ForgotPassword() at "/forgot-password" in Doorway {
  var is_sent = false

  <title>"Forgot your password?"</title>
  <h1>"Forgot your password?"</h1>
  <form
    class="card"
    on.submit={
      @is_sent = false
      await Server.reset.send_link(form)
      @is_sent = true
    }
  >
    <Field label="Email" name="email" type="email" required autocomplete="email" autofocus/>
    <button class="primary">"Send a link"</button>
    <p role="status">
      if @is_sent {
        "If that address has an account, a link is on its way. We send at most one every ten minutes."
      }
    </p>
    <a href="/">"Back"</a>
  </form>
}

// The mailed link is /reset#CODE.
view ChoosePassword() at "/reset" in Doorway {
  <title>"Choose a password"</title>
  <h1>"Choose a password"</h1>
  <form
    class="card"
    on.submit={
      await Server.reset.set_password(router.fragment(), form)

      // That may have ended this browser's session. On a new page, SignInAgain won't hide the news.
      router.replace("/password-set")
      Nav.reload()
    }
  >
    <Field label="Password" name="password" type="password" required autocomplete="new-password"/>
    <button class="primary">"Set password"</button>
    <a href="/forgot-password">"Get a new link"</a>
  </form>
}

view PasswordSet() at "/password-set" in Doorway {
  action make_way() {
    skip if running

    // Someone else may be signed in on this browser. If not, a sign-out would only erase what the
    // last account had left in it.
    _ = await Server.account.my_name() catch error {
      if error.kind is not :signed_out { fail error }
      router.replace("/")
      return
    }

    Server.sign_out("/")
  }

  <title>"Choose a password"</title>
  <h1>"Choose a password"</h1>
  <p role="status">"Your password has been set."</p>
  <button class="primary" autofocus on.click={make_way()}>"Sign in with it"</button>
}
