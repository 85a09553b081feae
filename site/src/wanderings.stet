// Every version side by side, each as a spine from head to toe, with a line that follows each
// sentence across them.
import extra/zoomable { Zoomable }
import ../../share/directions { isolated }
import ../../src/tales { Telling }
import ./joints
import ./journeys { Journey, Place }

const margin = 60.0

// The chart grows with the tale, so that its bones never overlap.
data Chart { versions: Int }

fn Chart.column_width(self) -> F64 { max(90.0, 520.0 / F64(max(@versions - 1, 1))) }
fn Chart.body_height(self) -> F64 { max(340.0, 48.0 * F64(@versions + 1)) }
fn Chart.x(self, version: Int) -> F64 { (margin * 1.5 + F64(version) * @column_width()).round() }
fn Chart.y(self, place: Place) -> F64 { (margin + place.depth() * @body_height()).round() }

// Sentences are lettered in the order that they were written.
fn letter(number: Int) -> Text { "{Char(u8(Int('A') + number))}" }

pub view Wanderings(tellings: [Telling]) {
  var followed: Text? = none
  live all = journeys.all_in(tellings)
  live chart = Chart { versions: tellings.size }

  <div class="with-sidebar">
    <div class="plate dark stack">
      <hgroup>
        <h2>"Where each bone went"</h2>
        <p>"Each column is one version. Pick a sentence to follow it across."</p>
      </hgroup>
      <Zoomable label="The path of each sentence">
        <svg
          viewBox="0 0 {@chart.x(tellings.size - 1) + margin} {@chart.body_height() + margin * 2.0}"
          role="img"
          aria-label="A chart of the place of each sentence in each version"
          class.is-following={@followed is not none}
        >
          <Spines chart={@chart} tellings={tellings}/>
          for journey in @all {
            <Line chart={@chart} journey={journey} is_followed={journey.sentence == @followed}/>
          }
          for number, journey in @all {
            <Beads
              chart={@chart}
              journey={journey}
              number={number}
              is_followed={journey.sentence == @followed}
            />
          }
        </svg>
      </Zoomable>
    </div>
    <ul class="card sentences">
      for number, journey in @all {
        is_followed = journey.sentence == @followed
        <li>
          <button
            class="plain"
            aria-pressed={is_followed}
            on.click={@followed = if is_followed { none } else { journey.sentence }}
          >
            <span class="letter" class.wanderer={journey.has_wandered()}>{letter(number)}</span>
            <span class="words">
              {isolated(journey.sentence)} <small>{journey.summary()}</small>
            </span>
          </button>
        </li>
      }
    </ul>
  </div>
}

view Spines(chart: Chart, tellings: [Telling]) {
  <g>
    <text class="edge" x="8" y={margin}>"HEAD"</text>
    <text class="edge" x="8" y={margin + chart.body_height()}>"TOE"</text>
    for at, telling in tellings key at {
      version = telling.sentences
      (x, last) = (chart.x(at), version.size - 1)
      <text class="column" x={x} y="20">{isolated(shortened(telling.writer))}</text>
      for index in 1..=last {
        strength = joints.between(tellings, version[index - 1], version[index]).strength
        <path
          class="link"
          class.held={strength > 1}
          d="M{x} {chart.y(Place { index: index - 1, last })}V{chart.y(Place { index, last })}"
          stroke-width={1 + 15 * (strength - 1) / max(tellings.size - 1, 1)}
        />
      }
    }
  </g>
}

// A column only has room for the start of a first name.
fn shortened(name: Str) -> Text {
  letters = name.trim().cut(' ').0.chars.list().map(c => "{c}")
  if letters.size <= 9 { letters.join("") } else { "{letters[..8].join("")}…" }
}

view Line(chart: Chart, journey: Journey, is_followed: Bool) {
  <path
    class="line"
    class.wanderer={journey.has_wandered()}
    class.followed={is_followed}
    d={curve(chart, journey)}
  />
}

fn curve(chart: Chart, journey: Journey) -> Text {
  var path = ""
  for at, place in journey.places {
    (x, y) = (chart.x(journey.born + at), chart.y(place))
    middle = x - chart.column_width() / 2.0
    path.add(
      if at == 0 {
        "M{x} {y}"
      } else {
        "C{middle} {chart.y(journey.places[at - 1])} {middle} {y} {x} {y}"
      }
    )
  }

  path
}

view Beads(chart: Chart, journey: Journey, number: Int, is_followed: Bool) {
  <g class="beads" class.wanderer={journey.has_wandered()} class.followed={is_followed}>
    for at, place in journey.places key at {
      (x, y) = (chart.x(journey.born + at), chart.y(place))
      <circle cx={x} cy={y} r="14"/>
      <text x={x} y={y}>{letter(number)}</text>
    }
  </g>
}
