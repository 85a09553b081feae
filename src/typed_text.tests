// These scenes go through every field whose text is shown to other people.
import calls { Edit }
import test_tabs { BrowserTab, css }
import server/backend { fake_user }
import server/private_rows { Private }
import server/saved_state
import server/scenarios { checkpoint, wait }
import ../share/writing { Sentence }
import ./account
import ./helpers/characters { direction_characters, marks }
import ./helpers/early_release
import ./helpers/mailbox { mailed }
import ./helpers/parties { gathered, invite, opening, retell, started }
import ./helpers/people { joined, post_join }
import ./main { play }
import ./openings { Opening }
import ./state { Heap, State, Version }
import ./tale { Tale }
import ./tales
import ./turns

fn opening_with(c: Char) -> Opening {
  Opening { title: "The {c}Well", first: "{c}Owl.", second: "Be{c}ll.", third: "Key.{c}" }
}

test "nothing that someone types can set the direction of the text after it" with scenarios {
  set_time_limit(2m)
  play(() => {
    expect direction_characters().size == 12
    for number, c in direction_characters() {
      (ann, bo) = (joined("ann{number}", shown_as: "{c}Ann"), joined("bo{number}"))
      _ = bo.send(Server.account.rename(Edit.of("bo{number}", "B{c}o")))
      kept: Text = if marks.contains("{c}") { "{c}" } else { "" }
      for is_rewritten in [false, true] {
        id = ann.send(Server.openings.create(if is_rewritten { opening } else { opening_with(c) }))
        if is_rewritten {
          _ = ann.send(Server.openings.rewrite(id, Edit.of(opening, opening_with(c))))
        }

        invite(ann, id, bo)
        ann.send(Server.turns.start(id))
        tale = bo.send(Server.tales.one(id))
        expect [tale.title, tale.host.name, tale.holder?.name else ""]
          == ["The {kept}Well", "{kept}Ann", "B{kept}o"]
        retell(bo, id, "*Cr{c}ow. {tale.heap.join(" ")}")
        expect bo.send(Server.tales.one(id)).my_version.sorted()
          == ["Cr{kept}ow.", "{kept}Owl.", "Be{kept}ll.", "Key.{kept}"].sorted()
      }
    }
  })
}

test "a name or a sentence with nothing to see is refused, and such a title is empty"
    with scenarios {
  set_time_limit(2m)
  play(() => {
    party = started()
    id = party.ann.send(Server.openings.create(opening))
    unseen = "Write something that can be seen."
    for c in direction_characters() + ['\u{ad}', '\u{2800}', '\u{3164}', '\u{7f}'] {
      expect post_join("eve", none, shown_as: "{c}").contains(unseen)
      expect party.bo.send(Server.account.rename(Edit.of("bo", "{c}"))) fails e
        and e.message == unseen
      blank = Opening { ..opening, second: "{c}" }
      expect party.ann.send(Server.openings.create(blank)) fails e and e.message == unseen
      expect party.ann.send(Server.openings.rewrite(id, Edit.of(opening, blank))) fails e
        and e.message == unseen

      untitled = Opening { ..opening, title: "{c}" }
      begun = party.ann.send(Server.openings.create(untitled))
      expect party.ann.send(Server.openings.mine(begun)).title == ""
      cleared = party.ann.send(Server.openings.rewrite(id, Edit.of(opening, untitled)))
      expect cleared.title == ""
      _ = party.ann.send(Server.openings.rewrite(id, Edit.of(cleared, opening)))

      expect party.bo.send(
        Server.turns.retell(party.id, ["Owl.", "Bell.", "Key."], 0, "{c}")
      ) fails e and e.message == unseen
    }
  })
}

// Tidying makes two characters of U+0958.
test "a text that only outgrows its limit by being tidied is refused in the form's words" {
  expect as_name("x".repeat(39) + "\u{958}", "name") fails e
    and e.message == "Enter a name of up to 40 characters."
  expect as_title("x".repeat(79) + "\u{958}", "title") fails e
    and e.message == "Give it a title of up to 80 characters."
  expect as_sentence("x".repeat(199) + "\u{958}", "sentence") fails e
    and e.message == "Write a sentence of up to 200 characters."
}

test "a title that an early release saved untidied is on one line in a mail's subject"
    with scenarios {
  play(() => {
    party = gathered(opens_with: Opening { ..opening, title: "The§Well" })
    early_release.fill_in(" \r\n \u{202e}")
    since = checkpoint()
    party.ann.send(Server.turns.start(party.id))
    wait(3m)
    expect mailed(since) == ["09:02 bo: It's your turn: The Well"]
  })
}

// This stands in for a picture in copied text.
const picture = "\u{fffc}"

test "a picture's stand-in is no title, sentence or name, and makes no sentence new"
    with scenarios, test_tabs {
  play(() => {
    party = started()
    _ = party.ann.send(Server.openings.create(Opening { ..opening, title: picture }))
    expect party.ann.open_tab("/").texts(css(".tale-card h3")) == ["Owl.", "The Well"]

    unseen = "Write something that can be seen."
    expect post_join("eve", none, shown_as: picture).contains(unseen)
    expect retell(party.bo, party.id, "*{picture} Owl. Bell. Key.") fails e and e.message == unseen
    expect retell(party.bo, party.id, "*Owl.{picture} Owl. Bell. Key.") fails e
      and e.message == "The tale already has that sentence. Write another."
  })
}

// Today's rules would refuse to save this opening, so the test has no server.
test "a tale that was saved with blanks has a name, and can be played to its end" {
  bones: List<Sentence> = ["Owl.", "Owl.\u{fffc}", picture]
  var db = State {}, order = copy bones
  db.tales.put("well", Tale {
    title: picture,
    host_id: "ann",
    code: "abc",
    stage: :running,
    waiting: ["bo", "cy", "di"],
  })

  db.versions.put(("well", "ann"), Private("ann", Version { sentences: bones }))
  db.heaps.put("well", Private("well", Heap { bones: bones.reversed() }))
  expect tales.mine(fake_user("ann"), db)[0].title == "Owl."
  expect tales.mine(fake_user("bo"), db)[0].title == "Untitled tale"

  turns_taken: [(Text, Sentence)] = [("bo", "Crow."), ("cy", "Fog."), ("di", "Moon.")]
  for (writer_id, sentence) in turns_taken {
    before = copy db
    var tx = saved_state.fake_tx(writer_id, Moment.epoch())
    turns.retell(fake_user(writer_id), edit db, edit tx, "well", order, order.size, sentence)
    saved_state.run_rules(before, db, edit tx)
    expect tx.broken_rule is none
    order.push(sentence)
  }

  tellings = tales.one(fake_user("bo"), db, "well").tellings
  expect tellings.size == 4 and tellings[0].sentences == bones and tellings[3].sentences == order
}

// How wide the browser draws this, as a writer's own sentence.
fn drawn_width(tab: BrowserTab, sentence: Str) -> F64 {
  tab.type("Your sentence", sentence)
  tab.bounding_box(css(".read-through mark")).width
}

test "a character that the browser leaves out is never all that a text has, or all that's new in it"
    with scenarios, test_tabs {
  set_time_limit(2m)

  // Unicode keeps its odd characters in Latin-1's punctuation, General Punctuation and Specials.
  (first, last) = each((0xa0, 0xbf), (0x2000, 0x206f), (0xfff0, 0xffff))
  play(() => {
    party = started()
    tab = party.bo.open_tab(party.address())
    plain_width = drawn_width(tab, "oo")
    left_out = List
      .filled_by(last - first + 1, at => Char.of(first + at) else panic("it's valid"))
      .filter(c => drawn_width(tab, "o{c}o") == plain_width)
    expect not left_out.is_empty()
    expect left_out.filter(c => can_be_seen("{c}") or appearance("o{c}o") != "oo") == []
  })
}
