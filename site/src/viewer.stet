// Where the person who is looking stands in a tale.
import ../../src/tales { Player, ShownTale }

// This takes just the holder, so that it suits a tale in the list as well.
pub fn is_holder(holder: Player?) -> Bool { holder?.is_me == true }

pub fn is_reader(tale: ShownTale) -> Bool { tale.readers.any(player => player.is_me) }

pub fn may_leave(tale: ShownTale) -> Bool {
  is_holder(tale.holder) or tale.waiting.any(player => player.is_me) or is_reader(tale)
}
