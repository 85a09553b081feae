// A turn that's still being worked on. It's kept on the writer's device, so that they can put it
// down and come back to it. Only this file knows where.
import json { Json }
import page
import storage

// This stands for the new sentence in an order. No real sentence is empty.
pub const new_bone = ""

pub data HalfFinishedTurn { order: List<Text> = [], sentence: Text = "" }
pub HalfFinishedTurn is Json

// Stet erases the area `:local` at any sign-out, and when someone else signs in. `:unsent` is each
// account's own too, but waits for it to come back.
const area: page.StorageArea = :unsent

// Browsers already have turns under this word.
const key_prefix = "attempt "

fn key_for(tale_id: Str) -> Text { "{key_prefix}{tale_id}" }

// The half-finished turn that whoever is signed in has in a tale.
pub helper kept_in(tale_id: Str) {
  live slot = storage.slot(key_for(tale_id), HalfFinishedTurn {}, area: area)
  pub live turn = @slot.value

  pub fn set_order(order: List<Text>) { @slot.change(it => it.order = copy order) }
  pub fn set_sentence(sentence: Text) { @slot.change(it => it.sentence = copy sentence) }
}

// This isn't the helper's, since its view may have gone by the time that a turn is handed in.
pub fn erase(tale_id: Str) { _ = Storage.set(area, key_for(tale_id), none) }

fn keys_in(searched: page.StorageArea) -> List<Text> {
  Storage.keys(searched).filter(key => key.starts_with(key_prefix))
}

// Erases all the half-finished turns of whoever is signed in.
pub fn erase_all() {
  for key in keys_in(area) { _ = Storage.set(area, key, none) }
}

// An earlier release kept them in `:local`.
task move_old_turns {
  for key in keys_in(:local) {
    if Storage.set(area, key, Storage.get(:local, key)) { _ = Storage.set(:local, key, none) }
  }
}

// Every bone of the heap, and the new one, in the order that the writer has reached. The heap may
// have grown since they began, if they went to the end of the line.
pub fn HalfFinishedTurn.arranged(self, heap: [Text]) -> List<Text> {
  bones = heap.list() + [new_bone]
  bones.sorted_by(bone => @order.find(bone) else @order.size)
}

test "a fresh turn has the heap's order, and then the new bone" {
  expect HalfFinishedTurn {}.arranged(["b", "a", "c"]) == ["b", "a", "c", new_bone]
}

test "an older turn keeps its order, and gets the bones that have been added since" {
  turn = HalfFinishedTurn { order: ["c", new_bone, "gone", "a", "b"] }
  expect turn.arranged(["b", "d", "a", "c"]) == ["c", new_bone, "a", "b", "d"]
}
