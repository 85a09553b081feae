// The three sentences that a host begins a tale with.
import calls { Edit }
import server/backend { Tx, User }
import server/private_rows { Private }
import ../share/writing { Sentence }
import ./access
import ./bones
import ./heaps
import ./state { State, Version }
import ./tale { Tale }
import ./typed_text { as_title }

// The title is empty if the tale has none.
pub data Opening { title: Text, first: Sentence, second: Sentence, third: Sentence }

// Returns the new tale's id.
export mutation create(user: User, edit db: State, edit tx: Tx, opening: Opening) -> Text {
  access.check_may_host_another(db, user)
  (id, code) = (tx.new_id(), tx.new_id())
  db.tales.insert(id, Tale {
    title: as_title(opening.title, "title"),
    host_id: user.id,
    code,
    since: tx.now,
  })

  db.versions.insert((id, user.id), Private(user.id, as_version(opening)))
  id
}

export query mine(user: User, db: State, id: Text) -> Opening { saved_opening(db, user, id) }

export mutation rewrite(user: User, edit db: State, id: Text, change: Edit<Opening>) -> Opening {
  earlier = saved_opening(db, user, id)
  opening = change.over(earlier)
  version = as_version(opening)
  heaps.follow_opening(
    edit db,
    id,
    [earlier.first, earlier.second, earlier.third],
    version.sentences,
  )
  db.tales.put(id, Tale {
    ..access.hosted_tale(db, user, id),
    title: as_title(opening.title, "title"),
  })

  db.versions.put((id, user.id), Private(user.id, version))
  saved_opening(db, user, id)
}

fn saved_opening(db: State, user: User, id: Str) -> Opening {
  tale = access.hosted_tale(db, user, id)
  tale.check_is_gathering()
  version = access.own_version(db, user, id) else panic("a tale is saved with its opening")
  [first, second, third] = version.sentences else panic("an opening has three sentences")
  Opening { title: tale.title else "", first, second, third }
}

fn as_version(opening: Opening) -> Version {
  first = bones.new_sentence(opening.first, [], "first")
  second = bones.new_sentence(opening.second, [first], "second")
  third = bones.new_sentence(opening.third, [first, second], "third")
  Version { sentences: [first, second, third] }
}
