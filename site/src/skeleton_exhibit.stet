// The skeleton, with a choice of whose version to draw, and what stands out in the tale.
import ../../share/directions { isolated }
import ../../src/tales { Telling }
import ./joints
import ./journeys
import ./skeleton { Skeleton }
import ./versions

pub view SkeletonExhibit(tellings: [Telling]) {
  var shown = tellings.size - 1

  <div class="with-sidebar">
    <div class="plate dark stack">
      <h2>{versions.heading(isolated(tellings[@shown].writer), @shown)}</h2>
      <div class="row picker" role="group" aria-label="Whose version to draw">
        for at, telling in tellings key at {
          <button class="small wraps" aria-pressed={at == @shown} on.click={@shown = at}>
            "{at + 1}. {isolated(telling.writer)}"
          </button>
        }
      </div>
      <Skeleton tellings={tellings} shown={@shown}/>
    </div>
    <div class="stack">
      <StrongestJoint tellings={tellings}/>
      <FarthestWanderer tellings={tellings}/>
      <Legend/>
    </div>
  </div>
}

view StrongestJoint(tellings: [Telling]) {
  live held = joints.all_in(tellings).filter(it => it.strength > 1)

  <section class="card finding strongest">
    <h3 class="eyebrow">"Strongest joint"</h3>
    if @held.first() is some(joint) {
      ties = @held.count(other => other.strength == joint.strength) - 1
      <p class="story">{isolated(joint.first)}</p>
      <p class="join with-icon"><span class="swatch held"></span>"is joined to"</p>
      <p class="story">{isolated(joint.second)}</p>
      <p class="muted">
        "Joined in {joint.strength} of {tellings.size} versions.{tied_with(ties)}"
      </p>
    } else {
      <p class="muted">"Not one joint was made twice. This tale fell apart every time."</p>
    }
  </section>
}

view FarthestWanderer(tellings: [Telling]) {
  live movers = journeys.all_in(tellings).filter(it => it.reach() > 0).sorted_by(it => -it.reach())

  <section class="card finding farthest">
    <h3 class="eyebrow">"Went farthest"</h3>
    if @movers.first() is some(journey) {
      ties = @movers.count(other => other.reach() == journey.reach()) - 1
      <p class="story">{isolated(journey.sentence)}</p>
      <p class="muted">"{journey.summary()}.{tied_with(ties)}"</p>
    } else {
      <p class="muted">"No bone went far."</p>
    }
  </section>
}

fn tied_with(count: Int) -> Text {
  if count == 0 { "" } else { " It’s tied with {count.with_noun("other", "others")}." }
}

view Legend() {
  <section class="card finding">
    <h3 class="eyebrow">"How to read it"</h3>
    <p class="key">
      <span class="swatch held"></span>
      "A gold joint was made in several versions. The more, the thicker."
    </p>
    <p class="key">
      <span class="swatch strayed"></span>
      "A green bone wandered most of the way between head and toe."
    </p>
    <p class="key"><span class="swatch plain"></span>"A white bone kept closer to home."</p>
  </section>
}
