// Every version of a tale, to read from the first to the last.
import avatar { Avatar }
import browser
import icons { Icon }
import ../../src/tales { Telling }

pub view Versions(title: Text, tellings: [Telling]) {
  <div class="stack">
    <ol class="versions">
      for at, telling in tellings key at {
        <li class="card version">
          <div class="row">
            <Avatar name={telling.writer}/>
            <h3>{heading(tellings, at)}</h3>
            <small class="muted end">"Version {at + 1}"</small>
          </div>
          <p class="story">
            for sentence in telling.sentences key sentence {
              is_new = at > 0 and not tellings[at - 1].sentences.has(sentence)
              if is_new { <mark>{sentence}</mark> " " } else { "{sentence} " }
            }
          </p>
        </li>
      }
    </ol>
    <div>
      <button on.click={Files.download(File([as_text(title, tellings)], "jumbled-skeleton.txt"))}>
        <Icon name={icons.download}/>"Download every version"
      </button>
    </div>
  </div>
}

pub fn heading(tellings: [Telling], at: Int) -> Text {
  "{tellings[at].writer}’s {if at == 0 { "opening" } else { "retelling" }}"
}

fn as_text(title: Str, tellings: [Telling]) -> Text {
  var text = "{title}\n"
  for at, telling in tellings {
    text.add("\n{heading(tellings, at)}\n{telling.sentences.join(" ")}\n")
  }

  text
}
