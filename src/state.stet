// What the server saves. Rows are held in memory, and each change is synced to a log on disk before
// the reply is sent.
import server/members
import server/private_rows { Private }
import server/saved_state
import server/store
import ../share/writing { Sentence }
import ./bones
import ./tale { Tale }

pub type UserName = Text
  where not it.is_blank() and it.char_count() <= 40, "Enter a name of up to 40 characters."

// One writer's arrangement of a tale.
pub data Version { sentences: List<Sentence> } where bones.are_distinct(sentences)

// The sentences of a tale's latest version, in the order that they fell.
pub data Heap { bones: List<Sentence> }

pub data TaleIndexes { person: store.Index<Text>, code: store.Index<Text> }

pub TaleIndexes is store.Indexes<Text, Tale> {
  fn add_keys(edit self, _id: Text, tale: Tale) {
    @code.add_unique(tale.code)
    for person in tale.people() { @person.add(person) }
  }
}

pub type State {
  // By user id. People are shown these, and never each other's email addresses.
  pub names: store.Table<Text, UserName> = store.Table(),
  pub tales: store.Table<Text, Tale, store.InMemory, TaleIndexes> = store.Table(),  // by id

  // By tale and writer, who is the row's owner.
  pub versions: store.Table<(Text, Text), Private<Version>> = store.Table(),

  // By tale, which is the row's owner. It's kept so that a reload doesn't shuffle the bones again.
  pub heaps: store.Table<Text, Private<Heap>> = store.Table(),
}

pub State is store.Tables

pub const database = saved_state.Database<State>.new()

// Users sign in with an email address that they've shown is theirs. Their session is in a cookie.
pub const store_options: saved_state.Options = saved_state.Options {
  members: members.Options { token_transport: :cookie, names: :confirmed_emails },
}

pub State is saved_state.Stored {
  keeps_members = true
  keeps_jobs = true

  // This runs after every change, whatever made it. If a rule is broken, nothing is saved.
  fn rules(before: State, after: State, edit tx: saved_state.Tx) {
    State { names, tales, versions, heaps: _ } = after

    only_own_name = names.all_changes(before.names, (id, _, _) => id == tx.user_id)
    tx.guard_rule("nobody sets someone else's name", only_own_name)

    is_host = tales.all_new_values(before.tales, tale => tale.host_id, id => id == tx.user_id)
    tx.guard_rule("nobody hosts a tale in someone else's name", is_host)

    is_signed = versions.all_changes(before.versions, ((_, writer_id), _, version) => {
      version is none or (writer_id == tx.user_id and version?.owner == writer_id)
    })

    tx.guard_rule("nobody writes in someone else's name", is_signed)
  }
}
