// The page. Each screen is a view with an address, in one of the files that's imported here.
import calls { CallError }
import icons { Icon }
import site
import ./account_screen
import ./example
import ./home_screen
import ./invitation
import ./layout { Doorway, PlainFrame }
import ./opening_screens
import ./reset_screens
import ./tale_screen
import ./welcome { Welcome }

const config = site.Config {}

// This takes a screen's place if there's no such address, or if a query that the screen awaits is
// refused.
view ErrorPage(error: CallError) at else in Doorway {
  // If a session has just ended, the layout is already offering a sign-in.
  if error.kind is :signed_out and not Server.session_ended {
    // It's Shell that was refused, so there's no frame yet.
    <PlainFrame><Welcome/></PlainFrame>
  } else {
    <div class="empty">
      <Icon name={icons.bone}/>
      <h1 class="story">{error.message}</h1>
      <a class="button" href="/">"Go to your tales"</a>
    </div>
  }
}
