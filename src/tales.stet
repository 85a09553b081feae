// What someone is shown of the tales that they're in.
import server/backend { User }
import ./access
import ./account
import ./state { State }

pub data ListedTale { key id: Text, title: Text, host: Text }

pub data ShownTale {
  id: Text,
  title: Text,
  host: Text,
  is_host: Bool,
  my_version: List<Text>,  // This is empty until they've written one.
}

export query mine(user: User, db: State) -> List<ListedTale> {
  access.my_tales(db, user).map(((id, tale)) => ListedTale {
    id,
    title: tale.title,
    host: account.name_of(db, tale.host_id),
  })
}

export query one(user: User, db: State, id: Text) -> ShownTale {
  tale = access.tale(db, user, id)
  ShownTale {
    id,
    title: tale.title,
    host: account.name_of(db, tale.host_id),
    is_host: access.is_host(user, tale),
    my_version: access.own_version(db, user, id)?.sentences else [],
  }
}
