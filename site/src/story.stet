// A version, as a paragraph to read.
import ../../share/directions { isolated, run_right_to_left }

// `marked` is the index of a sentence to highlight.
pub view Story(sentences: [Text], marked: Int? = none) {
  live is_right_to_left = run_right_to_left(sentences)

  <p class="story" dir={if @is_right_to_left { "rtl" } else { "ltr" }}>
    // In a right-to-left paragraph even English has to be set apart, so each has a <bdi>.
    for at, sentence in sentences key at {
      <bdi class.runs-against={run_right_to_left([sentence]) != @is_right_to_left}>
        if at == marked { <mark>{isolated(sentence)}</mark> } else { {isolated(sentence)} }
      </bdi>
      " "
    }
  </p>
}
