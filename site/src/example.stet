// A finished tale that anyone may look at, to see what the game leads to.
import ../../src/tales { Telling }
import ./layout { Doorway }
import ./reveal { Exhibit, Reveal }

const title = "The Bell and the Goat"

const bell = "Nobody had rung the chapel bell in forty years."
const key = "Marta found a small brass key at the bottom of her soup."
const goat = "The goat, as usual, knew more than it was letting on."
const boots = "It fit nothing in the house, so she put on her boots and went out into the rain."
const midnight = "At midnight the whole valley sat up in bed."
const vicar = "“I can explain,” said the vicar, who could not."
const tower = "By morning the tower was gone."

const tellings: List<Telling> = [
  Telling { writer: "Ines", sentences: [bell, key, goat] },
  Telling { writer: "Tom", sentences: [bell, key, boots, goat] },
  Telling { writer: "Priya", sentences: [key, boots, bell, midnight, goat] },
  Telling { writer: "Walt", sentences: [bell, key, boots, goat, midnight, vicar] },
  Telling { writer: "June", sentences: [goat, key, boots, bell, midnight, tower, vicar] },
]

view Example(edit show: Exhibit = :skeleton) at "/example" in Doorway {
  <title>"An example"</title>
  <header>
    <hgroup>
      <h1>{title}</h1>
      <p>"An example, as five made-up friends might have told it"</p>
    </hgroup>
    <a class="button primary" href="/new">"Begin your own"</a>
  </header>
  <Reveal title={title} tellings={tellings} show={edit @show}/>
}
