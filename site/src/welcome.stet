// What a visitor sees before they've signed in.
import ./body_parts { BodyPart }
import ./journeys { Place }
import ./sign_in { SignInForm }

pub view Welcome() {
  <div class="with-sidebar">
    <div class="plate dark hero">
      <div class="mascot" aria-hidden="true">
        for index in 0..5 {
          <div><BodyPart place={Place { index, last: 4 }}/></div>
        }
      </div>
      <div class="stack">
        <h1>"A story that falls apart between every telling"</h1>
        <ol class="story">
          <li>"The host writes three sentences."</li>
          <li>"Each friend gets them all as loose bones, puts them in order and adds one."</li>
          <li>"Nobody peeks until the end. Then you see which bones held, and which wandered."</li>
        </ol>
        <div><a class="button" href="/example">"See a finished skeleton"</a></div>
      </div>
    </div>
    <SignInForm/>
  </div>
}
