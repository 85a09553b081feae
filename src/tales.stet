// What someone is shown of the tales that they're in.
import server/backend { User }
import ../share/time_limits { TimeLimit }
import ./access
import ./account
import ./state { State }
import ./tale { Stage }
import ./titles

pub data Player { key id: Text, name: Text, is_me: Bool }

pub data ListedTale {
  key id: Text,
  title: Text,
  host: Text,
  stage: Stage,
  since: Moment,
  holder: Player?,
  deadline: Moment?,
  written: Int,  // how many of its people have written
  readers: Int,  // how many of them ran out of time
  people: Int,
}

// A version, with its writer's name.
pub data Telling { writer: Text, sentences: List<Text> }

pub data ShownTale {
  id: Text,
  title: Text,
  stage: Stage,
  since: Moment,
  host: Player,
  retellers: List<Player>,
  holder: Player?,        // whose turn it is
  waiting: List<Player>,  // the rest of those who haven't written
  readers: List<Player>,  // those who ran out of time
  my_misses: Int,
  limit: TimeLimit,
  deadline: Moment?,  // This is none unless a clock is running.
  bone_count: Int,
  code: Text?,              // Only the host gets this.
  my_version: List<Text>,   // This is empty until they've written one.
  heap: List<Text>,         // This is empty unless it's their turn.
  tellings: List<Telling>,  // This is empty until the relay ends.
}

export query mine(user: User, db: State) -> List<ListedTale> {
  access.my_tales(db, user).map(((id, tale)) => ListedTale {
    id,
    title: titles.shown_to(db, user.id, id, tale),
    host: account.name_of(db, tale.host_id),
    stage: tale.stage,
    since: tale.since,
    holder: tale.holder().map(it => player(db, user, it)),
    deadline: tale.deadline(),
    written: tale.writers().size,
    readers: tale.readers.size,
    people: tale.people().size,
  })
}

export query one(user: User, db: State, id: Text) -> ShownTale {
  claim succeeds == (db.tales.row(id) is some(saved) and access.is_member(user, saved))

  // At the end, each version is sent as it was saved, in the order written and under its writer's
  // name.
  claim if succeeds and db.tales.row(id) is some(saved) and saved.stage is :ended {
    result.tellings.size == 1 + saved.retellers.size and every at, telling in result.tellings {
      writer_id = access.writer_at(saved, at)
      telling.writer == (db.names.row(writer_id) else "")
        and telling.sentences == access.written_by(db, id, writer_id)
    }
  }

  claim if succeeds and db.tales.row(id) is some(saved) {
    result.code == if saved.host_id == user.id { some(saved.code) } else { none }
  }

  claim if succeeds and db.tales.row(id) is some(saved) {
    result.title == titles.shown_to(db, user.id, id, saved)
  }

  tale = access.tale(db, user, id)
  ShownTale {
    id,
    title: titles.shown_to(db, user.id, id, tale),
    stage: tale.stage,
    since: tale.since,
    host: player(db, user, tale.host_id),
    retellers: tale.retellers.map(it => player(db, user, it)),
    holder: tale.holder().map(it => player(db, user, it)),
    waiting: tale.waiting.filter(it => it != tale.holder()).map(it => player(db, user, it)),
    readers: tale.readers.map(it => player(db, user, it)),
    my_misses: tale.misses_by(user.id),
    limit: tale.limit,
    deadline: tale.deadline(),
    bone_count: tale.bone_count(),
    code: access.invitation_code(user, tale),
    my_version: access.own_version(db, user, id)?.sentences else [],
    heap: access.heap(db, user, id)?.bones else [],
    tellings: access.revealed_versions(db, user, id).map(((writer_id, version)) => Telling {
      writer: account.name_of(db, writer_id),
      sentences: version.sentences,
    }),
  }
}

fn player(db: State, user: User, id: Str) -> Player {
  Player { id, name: account.name_of(db, id), is_me: id == user.id }
}
