// Every version of a tale, to read from the first to the last.
import avatar { Avatar }
import browser
import icons { Icon }
import ../../share/controls { without_controls }
import ../../share/directions { isolated }
import ../../src/tales { Telling }
import ./story { Story }

pub view Versions(title: Text, tellings: [Telling]) {
  <div class="stack">
    <ol class="versions">
      for at, telling in tellings key at {
        <li class="card version">
          <div class="row">
            <Avatar name={telling.writer}/>
            <h3>{heading(isolated(telling.writer), at)}</h3>
            <small class="muted end">"Version {at + 1}"</small>
          </div>
          <Story sentences={telling.sentences} marked={new_sentence(tellings, at)}/>
        </li>
      }
    </ol>
    <div>
      <button on.click={Files.download(File([as_text(title, tellings)], "jumbled-skeleton.txt"))}>
        <Icon name={icons.download}/>"Download every version"
      </button>
    </div>
  </div>
}

// Where a retelling has the sentence that its writer added.
fn new_sentence(tellings: [Telling], at: Int) -> Int? {
  if at == 0 { return none }
  tellings[at].sentences.find_where(sentence => not tellings[at - 1].sentences.has(sentence))
}

pub fn heading(writer: Str, at: Int) -> Text {
  "{writer}’s {if at == 0 { "opening" } else { "retelling" }}"
}

fn as_text(title: Str, tellings: [Telling]) -> Text {
  var lines: List<Text> = [title]
  for at, telling in tellings {
    lines += ["", heading(telling.writer, at), telling.sentences.join(" ")]
  }

  lines.map(line => "{without_controls(line)}\n").join("")
}
