// A version, as a paragraph to read.
import ../../share/directions { isolated }

// `marked` is the index of a sentence to highlight.
pub view Story(sentences: [Text], marked: Int? = none) {
  <p class="story" dir={if directions.run_right_to_left(sentences) { "rtl" } else { "ltr" }}>
    // In a right-to-left paragraph even English has to be set apart, so each has a <bdi>.
    for at, sentence in sentences key at {
      <bdi>
        if at == marked { <mark>{isolated(sentence)}</mark> } else { {isolated(sentence)} }
      </bdi>
      " "
    }
  </p>
}
