// Beginning a tale, and finding the ones that you're in.
import server/backend { Tx, User }
import ../share/writing { Title }
import ./access
import ./account
import ./state { State }
import ./tale { Tale }

pub data ListedTale { key id: Text, title: Text, host: Text }

export query mine(user: User, db: State) -> List<ListedTale> {
  access.my_tales(db, user).map(((id, tale)) => ListedTale {
    id,
    title: tale.title,
    host: account.name_of(db, tale.host_id),
  })
}

export mutation create(edit db: State, edit tx: Tx, title: Title) -> Text {
  id = tx.new_id()
  db.tales.insert(id, Tale { title, host_id: tx.user_id })
  id
}
