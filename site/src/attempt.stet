// A version that's still being worked on. It's kept on the writer's device, so that they can put it
// down and come back to it.
import json { Json }
import page

// This stands for the new sentence in an order. No real sentence is empty.
pub const new_bone = ""

pub data Attempt { order: List<Text> = [], sentence: Text = "" }
pub Attempt is Json

// Stet erases the area `:local` at any sign-out, and when someone else signs in. `:unsent` is each
// account's own too, but waits for it to come back.
pub const area: page.StorageArea = :unsent

const key_prefix = "attempt "

pub fn key_for(tale_id: Str) -> Text { "{key_prefix}{tale_id}" }

fn keys_in(searched: page.StorageArea) -> List<Text> {
  Storage.keys(searched).filter(key => key.starts_with(key_prefix))
}

// Erases all the attempts of whoever is signed in.
pub fn erase_all() {
  for key in keys_in(area) { _ = Storage.set(area, key, none) }
}

// An earlier release kept them in `:local`.
task move_old_attempts {
  for key in keys_in(:local) {
    if Storage.set(area, key, Storage.get(:local, key)) { _ = Storage.set(:local, key, none) }
  }
}

// Every bone of the heap, and the new one, in the order that the writer has reached. The heap may
// have grown since they began, if they went to the end of the line.
pub fn Attempt.arranged(self, heap: [Text]) -> List<Text> {
  bones = heap.list() + [new_bone]
  bones.sorted_by(bone => @order.find(bone) else @order.size)
}

test "a fresh attempt has the heap's order, and then the new bone" {
  expect Attempt {}.arranged(["b", "a", "c"]) == ["b", "a", "c", new_bone]
}

test "an older attempt keeps its order, and gets the bones that have been added since" {
  attempt = Attempt { order: ["c", new_bone, "gone", "a", "b"] }
  expect attempt.arranged(["b", "d", "a", "c"]) == ["c", new_bone, "a", "b", "d"]
}
