// What the server saves. Rows are held in memory, and each change is synced to a log on disk before
// the reply is sent.
import server/members
import server/private_rows { Private }
import server/saved_state
import server/store
import ../share/writing { Sentence, UserName }
import ./lists
import ./rules
import ./tale { Tale }

// One writer's arrangement of a tale.
pub data Version { sentences: List<Sentence> } where lists.are_distinct(sentences)

// The sentences of a tale's latest version, in the order that they fell.
pub data Heap { bones: List<Sentence> }

pub data TaleIndexes {
  person: store.Index<Text>,
  host: store.Index<Text>,
  code: store.Index<Text>,
  alarm: store.Due,  // when its clock next needs attention
}

pub TaleIndexes is store.Indexes<Text, Tale> {
  fn add_keys(edit self, _id: Text, tale: Tale) {
    claim every code: Text {
      @code.has(code) == ((old @code).has(code) or code == tale.code)
    }

    claim every id: Text { @host.has(id) == ((old @host).has(id) or id == tale.host_id) }

    claim if tale.alarm() is some(time) { @alarm.index.has(time) }

    @code.add_unique(tale.code)
    @host.add(tale.host_id)
    @alarm.add(tale.alarm())
    for person in tale.people() { @person.add(person) }
  }
}

pub type State {
  // By user id. People are shown these, and never each other's email addresses.
  pub names: store.Table<Text, UserName> = store.Table(),
  pub muted: store.Table<Text, Bool> = store.Table(),  // those who want no mail about their tales
  pub tales: store.Table<Text, Tale, store.InMemory, TaleIndexes> = store.Table(),  // by id

  // By tale and writer, who is the row's owner.
  pub versions: store.Table<(Text, Text), Private<Version>> = store.Table(),

  // By tale, which is the row's owner. It's kept so that a reload doesn't shuffle the bones again.
  pub heaps: store.Table<Text, Private<Heap>> = store.Table(),
}

pub State is store.Tables

pub const database = saved_state.Database<State>.new()

// Users sign in with an email address that they've shown is theirs. Their session is in a cookie.
pub const store_options: saved_state.Options = saved_state.Options {
  members: members.Options { token_transport: :cookie, names: :confirmed_emails },
}

pub State is saved_state.Stored {
  keeps_members = true
  keeps_jobs = true

  // This runs after every change, whatever made it. If a rule is broken, nothing is saved. Each
  // `proved require` has the prover show that no mutation can break that rule.
  fn rules(before: State, after: State, edit tx: saved_state.Tx) {
    State { names, muted, tales: _, versions: _, heaps: _ } = after
    user_id = copy tx.user_id

    is_own_account = names.all_changes(before.names, (id, _, _) => id == user_id)
      and muted.all_changes(before.muted, (id, _, _) => id == user_id)
    kept_accounts = tx.keeps_rule("nobody changes someone else's account", is_own_account)
    proved require kept_accounts

    is_hosts = rules.only_host_runs_it(before, after, user_id, tx.now)
    kept_hosting = tx.keeps_rule("only the host runs a tale and sets its order of play", is_hosts)
    proved require kept_hosting

    is_welcome = rules.only_the_welcome_join(before, after, user_id)
    kept_door = tx.keeps_rule("people join by themselves, if they may and there's room", is_welcome)
    proved require kept_door

    stay_out = rules.the_removed_stay_out(before, after, user_id)
    kept_bars = tx.keeps_rule("someone who is removed is barred until there's a new link", stay_out)
    proved require kept_bars

    is_signed = rules.versions_are_signed(before, after, user_id)
    kept_signatures = tx.keeps_rule("nobody writes in someone else's name", is_signed)
    proved require kept_signatures

    is_in_turn = rules.versions_are_in_turn(before, after)
    kept_turns = tx.keeps_rule("nobody writes out of turn", is_in_turn)
    proved require kept_turns

    is_written = rules.turns_are_written(before, after, user_id)
    kept_count = tx.keeps_rule("a turn only counts once its version is saved", is_written)
    proved require kept_count

    is_counted = rules.versions_are_counted(before, after)
    kept_writers =
      tx.keeps_rule("every version counts as its writer's, and a tale begins with one", is_counted)
    proved require kept_writers

    is_kept = rules.versions_are_kept(before, after)
    kept_versions = tx.keeps_rule("a version is fixed once the relay has started", is_kept)
    proved require kept_versions

    is_whole = rules.every_bone_is_used(before, after)
    kept_bones = tx.keeps_rule("a version uses every sentence exactly once, and adds one", is_whole)
    proved require kept_bones

    looks_new = rules.new_bones_look_new(before, after)
    kept_looks = tx.keeps_rule("a new sentence looks like no other in its tale", looks_new)
    proved require kept_looks

    is_final = rules.endings_are_final(before, after)
    kept_endings = tx.keeps_rule("a relay that has ended never starts again", is_final)
    proved require kept_endings

    is_shared = rules.endings_are_shared(before, after)
    kept_readers = tx.keeps_rule("a relay ends with a retelling, and keeps its people", is_shared)
    proved require kept_readers

    is_on_time = rules.clocks_are_true(before, after, tx.now)
    kept_clocks =
      tx.keeps_rule("a clock starts with a turn or a new limit, and only then", is_on_time)
    proved require kept_clocks

    is_fair = rules.misses_are_fair(before, after, tx.now)
    kept_misses = tx.keeps_rule("a miss takes a deadline, and isn't forgotten", is_fair)
    proved require kept_misses

    is_strict = rules.deadlines_are_kept(before, after, tx.now)
    kept_deadlines = tx.keeps_rule("from its deadline on, a turn can only be missed", is_strict)
    proved require kept_deadlines

    is_harmless = rules.misses_leave_the_bones(before, after)
    kept_writing = tx.keeps_rule("a miss changes no version and no heap", is_harmless)
    proved require kept_writing

    has_room = rules.hosts_have_a_limit(before, after)
    kept_room = tx.keeps_rule("nobody begins more tales than their share", has_room)
    proved require kept_room

    is_tidy = rules.nothing_outlives_its_tale(before, after)
    kept_tidy = tx.keeps_rule("no version or heap is kept without its tale", is_tidy)
    proved require kept_tidy

    is_scattered = rules.heaps_are_scattered(before, after)
    tx.guard_rule("a heap has every sentence, and spells out no version", is_scattered)

    is_thrown_once = rules.heaps_are_thrown_once(before, after)
    tx.guard_rule("the bones are only thrown again for a new version", is_thrown_once)
  }
}
