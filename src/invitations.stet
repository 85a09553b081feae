// The link by which friends join a tale.
import server/backend { Tx, User }
import ./access
import ./account
import ./state { State }
import ./tale { Tale }
import ./titles

pub type Welcome = sign_in_first | may_join | already_in(tale_id: Text) | refused(reason: Text)

pub data Invitation { title: Text, host: Text, welcome: Welcome }

export query look(user: User?, db: State, code: Text) -> Invitation by anyone {
  (id, tale) = access.invited_tale(db, code)
  Invitation {
    title: titles.shown_to(db, user?.id, id, tale),
    host: account.name_of(db, tale.host_id),
    welcome: if user is some(known) { welcome(known, id, tale) } else { :sign_in_first },
  }
}

fn welcome(user: User, id: Str, tale: Tale) -> Welcome {
  if access.is_in(user, tale) { return :already_in(id) }
  if tale.join_refusal(user.id) is some(reason) { :refused(reason) } else { :may_join }
}

// Returns the tale's id.
export mutation accept(user: User, edit db: State, code: Text) -> Text {
  claim if succeeds { (old db).tales.row(result)?.code == code }
  claim if succeeds { db.tales.differs_only_at((old db).tales, result) }

  (id, tale) = access.invited_tale(db, code)
  db.tales.put(id, tale.joined_by(user.id))
  id
}

// For a link that has reached the wrong people, or to let someone who was removed come back.
export mutation replace_link(user: User, edit db: State, edit tx: Tx, id: Text) {
  tale = access.hosted_tale(db, user, id)
  code = tx.new_id()
  if code == tale.code { panic("an id is never made twice") }
  db.tales.put(id, Tale { ..tale, code, barred: [] })
}
