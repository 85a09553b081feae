// Where the friend whose turn it is puts the bones in order, and adds one.
import icons { Icon }
import extra/sortable { Sortable }
import widgets/dialog
import ../../share/directions { isolated }
import ../../share/writing { Sentence, max_sentence_length }
import ../../src/tales { ShownTale }
import ../../src/turns
import ./half_finished_turn { new_bone }
import ./story { Story }
import ./time_limit { TimeLeft }

pub view Workbench(tale: ShownTale) {
  live kept = half_finished_turn.kept_in(tale.id)
  live order = @kept.turn.arranged(tale.heap)
  live typed = @kept.turn.sentence

  fn move_bone(move: sortable.Move<Text>) {
    var moved = copy @order
    move.apply(edit moved, bone => copy bone)
    @kept.set_order(moved)
  }

  action hand_in(sentence: Sentence) {
    skip if running

    bones = @order.filter_map(bone => Sentence.of(bone))
    place = @order.find(new_bone) else panic("an order always has the new bone")
    detail = "You can't change it afterward. {what_follows(tale)}"
    if await dialog.confirm("Hand in this version?", detail: detail, accept: "Hand it in") {
      await Server.turns.retell(tale.id, bones, place, sentence)
      half_finished_turn.erase(tale.id)
      Window.scroll_to("top-of-tale")
    }
  }

  <form class="plate dark" data-never-store="" on.submit={hand_in(form)}>
    <hgroup>
      <h2>"Your turn"</h2>
      <p>
        "Drag these {tale.heap.size} bones into the order that seems right, and add one of your own."
      </p>
    </hgroup>
    if tale.deadline is some(deadline) { <TimeLeft deadline={deadline}/> }
    <div class="body">
      <p class="eyebrow with-icon"><Icon name={icons.skull}/>"Head"</p>
      <Sortable
        class="bones"
        items={@order}
        id={bone => copy bone}
        name={bone => if bone == new_bone { "your sentence" } else { copy bone }}
        label="The bones"
        on.move={move_bone(value)}
      >
        view row(bone) { <LooseBone bone={bone} typed={@typed}/> }
      </Sortable>
      <p class="eyebrow with-icon"><Icon name={icons.footprints}/>"Toe"</p>
    </div>
    <div>
      <label>
        "Your sentence"
        <textarea
          class="sentence-field"
          name="sentence"
          rows="2"
          dir="auto"
          required
          value={@typed}
          on.input={@kept.set_sentence(value)}
        ></textarea>
      </label>
      <LengthLeft typed={@typed}/>
    </div>
    <ReadThrough order={@order} typed={@typed}/>
    <footer><button class="primary"><Icon name={icons.send}/>"Hand in my version"</button></footer>
  </form>
}

fn what_follows(tale: ShownTale) -> Text {
  next = tale.waiting.first() else return "Yours is the last turn, so everything will be revealed."
  "The bones will be scattered again for {isolated(next.name)}."
}

view LooseBone(bone: Str, typed: Str) {
  if bone != new_bone {
    <span class="bone-text">{isolated(bone)}</span>
  } else if typed.is_blank() {
    <span class="bone-text new-bone unwritten">
      "Your sentence. Write it below, and drag it anywhere."
    </span>
  } else {
    <span class="bone-text new-bone">{isolated(typed)}</span>
  }
}

view LengthLeft(typed: Str) {
  live left = max_sentence_length - typed.char_count()

  <small class="length-left" class.danger={@left < 0}>
    if @left < 0 {
      "{-@left} too many"
    } else {
      "{@left.with_noun("character", "characters")} left"
    }
  </small>
}

view ReadThrough(order: [Text], typed: Str) {
  <div class="read-through">
    <p class="eyebrow">"Read it through"</p>
    if typed.is_blank() {
      <Story sentences={order.filter(bone => bone != new_bone)}/>
    } else {
      sentences = order.map(bone => if bone == new_bone { Text(typed) } else { copy bone })
      <Story sentences={sentences} marked={order.find(new_bone)}/>
    }
  </div>
}
