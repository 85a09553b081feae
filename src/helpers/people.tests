// People who sign up and sign in, by a call or on the page.
import test_tabs { BrowserTab }
import server/scenarios { Reply, TestClient, anonymous, as_user, checkpoint }
import ../account
import ./mailbox { mailed_code }

// `Server.FILE.NAME(…)` makes the call that the page would. A client's `send` sends it and returns
// the result, or fails as it would on the page. `post_call` returns the whole reply.
pub fn joined(name: Str, shown_as: Str? = none) -> TestClient {
  since = checkpoint()
  _ = post_join(name, none, shown_as: shown_as)
  as_user(name).with_login(post_join(name, mailed_code(since, name), shown_as: shown_as))
}

pub fn post_join(name: Str, code: Text?, shown_as: Str? = none) -> Reply {
  anonymous()
    .post_call(Server.account.join(shown_as else name, "{name}@example.com", "a-password", code))
}

pub fn join_by_form(tab: BrowserTab, name: Str) {
  tab.click("Create an account")
  tab.type("Email", "{name}@example.com")
  tab.type("Name", name)
  tab.type("Password", "a-password")
  since = checkpoint()
  tab.click("Join")
  tab.type("Code", mailed_code(since, name))
  tab.click("Join")
}

pub fn sign_in_by_form(tab: BrowserTab, name: Str, password: Str) {
  tab.type("Email", "{name}@example.com")
  tab.type("Password", password)
  tab.click("Sign in")
}
