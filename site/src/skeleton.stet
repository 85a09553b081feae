// One version of a tale, drawn as a skeleton. Each sentence is a part of the body, and each joint
// is as thick as it's strong.
import ../../share/directions { isolated }
import ../../src/tales { Telling }
import ./body_parts { BodyPart }
import ./joints { Joint }
import ./journeys { Journey, Place }

pub view Skeleton(tellings: [Telling], shown: Int) {
  live by_sentence = Map.of(journeys.all_in(tellings), it => (copy it.sentence, copy it))
  live sentences = tellings[shown].sentences

  <ol class="whole-body" aria-label="The skeleton, from head to toe">
    for index, sentence in @sentences key sentence {
      place = Place { index, last: @sentences.size - 1 }
      journey = @by_sentence.get(sentence) else continue
      <li>
        if index > 0 {
          joint = joints.between(tellings, @sentences[index - 1], sentence)
          <JointRow
            joint={joint}
            most={tellings.size}
            is_in_legs={place.region() is :knees | :toe}
          />
        }
        <BoneRow journey={journey} place={place} version_count={tellings.size}/>
      </li>
    }
  </ol>
}

view BoneRow(journey: Journey, place: Place, version_count: Int) {
  <div class="bone" class.wanderer={journey.has_wandered()}>
    <div class="figure" class.leans-left={place.index % 2 == 0} aria-hidden="true">
      <BodyPart place={place}/>
    </div>
    <div class="caption">
      <p class="bone-sentence">{isolated(journey.sentence)}</p>
      <p class="byline">
        <Trail journey={journey} version_count={version_count}/>
        <span>
          <span class="journey">{journey.summary()}</span>
          " · "
          <span class="writer">{isolated(journey.writer)}</span>
        </span>
      </p>
    </div>
  </div>
}

// A small graph of the sentence's place in each version, with the head at the top.
view Trail(journey: Journey, version_count: Int) {
  live points = List.filled_by(journey.places.size, at => {
    (
      F64(journey.born + at) * 44.0 / F64(max(version_count - 1, 1)),
      journey.places[at].depth() * 16.0,
    )
  })

  <svg class="trail" viewBox="-4 -4 52 24" aria-hidden="true">
    <rect x="-4" y="-4" width="52" height="24" rx="5"/>
    <polyline points={@points.map(((x, y)) => "{x.to_fixed(1)},{y.to_fixed(1)}").join(" ")}/>
    if @points.last() is some((x, y)) { <circle cx={x} cy={y} r="2.2"/> }
  </svg>
}

// `most` is the greatest strength that a joint could have.
view JointRow(joint: Joint, most: Int, is_in_legs: Bool) {
  live thickness = 2 + 28 * (joint.strength - 1) / max(most - 1, 1)

  <div class="joint" class.loose={joint.strength == 1}>
    <div class="figure" aria-hidden="true">
      <svg viewBox="-100 0 200 30" preserveAspectRatio="none">
        for x in if is_in_legs { [-28, 28].list() } else { [0].list() } key x {
          if joint.strength == 1 {
            <path class="thread" d="M{x} 0q8 8 0 15t0 15"/>
          } else {
            <rect
              class="sinew"
              x={F64(x) - F64(@thickness) / 2.0}
              y="1"
              width={@thickness}
              height="28"
              rx="5"
            />
          }
        }
      </svg>
    </div>
    <p class="joint-label">
      <span class="sr-only">"Joint of strength "</span>
      <strong class="joint-strength">"{joint.strength}"</strong>
      <span class="joint-note">{note_on(joint)}</span>
    </p>
  </div>
}

fn note_on(joint: Joint) -> Text {
  if joint.strength == 1 { return "joined only here" }
  if joint.is_unbroken() { return "never parted in {joint.strength} versions" }

  "joined in {joint.strength} of the {joint.chances} versions with both"
}
