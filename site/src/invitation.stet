// The two ends of an invitation link: the host's, who sends it, and the friend's, who opens it.
import browser
import icons { Icon }
import router
import widgets/dialog
import widgets/toasts
import ../../share/directions { isolated }
import ../../src/invitations
import ./layout { Doorway }
import ./sign_in { SignInForm }

pub view InvitationLink(tale_id: Text, code: Text) {
  var origin = ""
  live link = "{@origin}/join/{code}"

  task find_origin { @origin = window.origin }

  action copy_link() {
    skip if running

    if await Clipboard.write(@link) {
      toasts.show("The link is copied. Send it to your friends.", kind: :success)
    } else {
      toasts.show("This browser wouldn't copy it. Select the link instead.", kind: :error)
    }
  }

  action replace_link() {
    skip if running

    detail = "The old link will stop working. Everyone who has joined stays in."
    if await dialog.confirm("Make a new link?", detail: detail, accept: "Replace the link") {
      await Server.invitations.replace_link(tale_id)
    }
  }

  <section class="card stack">
    <h2>"Invite your friends"</h2>
    <p class="muted">"Anyone who has this link can join the end of the line."</p>
    <input aria-label="Invitation link" readonly value={@link}/>
    <div class="row">
      <button on.click={copy_link()}><Icon name={icons.link}/>"Copy link"</button>
      <button class="ghost" on.click={replace_link()}>"Make a new link"</button>
    </div>
  </section>
}

view JoinScreen(code: Text) at "/join/{code}" in Doorway {
  live invitation = await Server.invitations.look(code)

  <title>"Join {isolated(@invitation.title)}"</title>
  <div class="invitation stack">
    <p class="eyebrow">"{isolated(@invitation.host)} invites you to retell"</p>
    <h1>{isolated(@invitation.title)}</h1>
    <p class="story">
      "On your turn you'll get every sentence so far, in a heap. Put them in order, and add one of your own."
    </p>
    match @invitation.welcome {
      :sign_in_first => <SignInForm/>
      :may_join => {
        <button
          class="primary"
          on.click={
            id = await Server.invitations.accept(code)
            router.replace("/tales/{id}")
          }
        >
          "Join the relay"
        </button>
      }
      :already_in(id) => <a class="button primary" href="/tales/{id}">
        "You're in. Go to the tale"
      </a>
      :refused(reason) => <p class="alert warning">{reason}</p>
    }
  </div>
}
