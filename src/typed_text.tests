// These scenes go through every field whose text is shown to other people.
import calls { Edit }
import unicode
import server/scenarios
import ./account { UserName, joined, post_join }
import ./helpers { code_of, opening, retell, started }
import ./invitations
import ./main { play }
import ./openings { Opening }
import ./tales
import ./turns

// Every character that Unicode says sets the direction of text.
fn direction_characters() -> List<Char> {
  ranges = unicode.property_ranges("Bidi_Control") else panic("it's a property")
  var found = List<Char>()
  for range in ranges.chunks(2) {
    for code in range[0]..=range[1] { found.push(Char.of(code) else panic("none is a surrogate")) }
  }

  found
}

// These only count as a letter of their direction would, and Arabic and Hebrew need them.
const marks = "\u{200e}\u{200f}\u{61c}"

fn opening_with(c: Char) -> Opening {
  Opening { title: "The {c}Well", first: "{c}Owl.", second: "Be{c}ll.", third: "Key.{c}" }
}

test "nothing that someone types can set the direction of the text after it" with scenarios {
  set_time_limit(2m)
  play(() => {
    expect direction_characters().size == 12
    for number, c in direction_characters() {
      (ann, bo) = (joined("ann{number}", shown_as: "{c}Ann"), joined("bo{number}"))
      _ = bo.send(Server.account.rename(Edit.of("bo{number}", "B{c}o")))
      kept: Text = if marks.contains("{c}") { "{c}" } else { "" }
      for is_rewritten in [false, true] {
        id = ann.send(Server.openings.create(if is_rewritten { opening } else { opening_with(c) }))
        if is_rewritten {
          _ = ann.send(Server.openings.rewrite(id, Edit.of(opening, opening_with(c))))
        }

        _ = bo.send(Server.invitations.accept(code_of(ann, id)))
        ann.send(Server.turns.start(id))
        tale = bo.send(Server.tales.one(id))
        expect [tale.title, tale.host.name, tale.holder?.name else ""]
          == ["The {kept}Well", "{kept}Ann", "B{kept}o"]
        retell(bo, id, "*Cr{c}ow. {tale.heap.join(" ")}")
        expect bo.send(Server.tales.one(id)).my_version.sorted()
          == ["Cr{kept}ow.", "{kept}Owl.", "Be{kept}ll.", "Key.{kept}"].sorted()
      }
    }
  })
}

test "a name or a sentence with nothing to see is refused, and such a title is empty"
    with scenarios {
  set_time_limit(2m)
  play(() => {
    party = started()
    id = party.ann.send(Server.openings.create(opening))
    unseen = "Write something that can be seen."
    for c in direction_characters() + ['\u{ad}', '\u{2800}', '\u{3164}', '\u{7f}'] {
      expect post_join("eve", none, shown_as: "{c}").contains(unseen)
      expect party.bo.send(Server.account.rename(Edit.of("bo", "{c}"))) fails e
        and e.message == unseen
      blank = Opening { ..opening, second: "{c}" }
      expect party.ann.send(Server.openings.create(blank)) fails e and e.message == unseen
      expect party.ann.send(Server.openings.rewrite(id, Edit.of(opening, blank))) fails e
        and e.message == unseen

      untitled = Opening { ..opening, title: "{c}" }
      begun = party.ann.send(Server.openings.create(untitled))
      expect party.ann.send(Server.openings.mine(begun)).title == ""
      cleared = party.ann.send(Server.openings.rewrite(id, Edit.of(opening, untitled)))
      expect cleared.title == ""
      _ = party.ann.send(Server.openings.rewrite(id, Edit.of(cleared, opening)))

      expect party.bo.send(
        Server.turns.retell(party.id, ["Owl.", "Bell.", "Key."], 0, "{c}")
      ) fails e and e.message == unseen
    }
  })
}
