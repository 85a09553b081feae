// A stand-in for the early releases, the first of which saved text just as it was typed. Each job
// stops the server, changes its store, and starts it again.
import io
import server/backend { fake_user }
import server/jobs
import server/private_rows { Private }
import server/rules
import server/saved_state
import server/scenarios
import ../../share/writing { Sentence, Title, UserName }
import ../state { Heap, State, Version, database }
import ../tale { Tale }
import ../turns

type Job = fill_in | take_turn | queue_notices

// Puts `typed` wherever a name, or the title or the opening of a tale that's gathering, has a "§".
pub fn fill_in(typed: Str) { run_instead(:fill_in, typed) }

// Has the friend whose turn it is hand in "Owl. Bell. Key.", and then this sentence.
pub fn take_turn(typed: Str) { run_instead(:take_turn, typed) }

// Each notice is in JSON, as it was saved.
pub fn queue_notices(notices: [Text]) { run_instead(:queue_notices, notices.join("\n")) }

fn run_instead(job: Job, input: Str) {
  scenarios.send_sigterm()
  expect scenarios.run_command("", input: input, program: job.name).exit_code == 0
  scenarios.start([])
}

// A scene calls this for any program but the server.
pub fn run(program: Str) -> u8 {
  job = Job.from_name(program) else panic("only `run_instead` starts a program")
  change_store(job, io.read_stdin().utf8_lossy()) catch e {
    Log.line("{e}")
    return 1
  }

  0
}

fn change_store(job: Job, input: Text) {
  with saved_state.Store = database.open(state.store_options) {
    match job {
      :fill_in => fill_in_for_everyone(input)
      :take_turn => take_each_turn(input)
      :queue_notices => queue_each(input)
    }

    database.close()
  }
}

fn fill_in_for_everyone(typed: Text) {
  for person_id in database.state().names.all().keys() {
    database.change(rules.no_caller(), (db, tx) => {
      saved_state.act_as(edit tx, person_id)
      fill_in_for(edit db, person_id, typed)
    })
  }
}

// Today's `retell` would tidy the sentence, so that's filled in afterward.
fn take_each_turn(typed: Text) {
  for (id, tale) in database.state().tales.all().to_list() {
    writer_id = tale.holder() else continue
    database.change(rules.no_caller(), (db, tx) => {
      saved_state.act_as(edit tx, writer_id)
      turns.retell(fake_user(writer_id), edit db, edit tx, id, ["Owl.", "Bell.", "Key."], 3, "§")
      fill_in_for(edit db, writer_id, typed)
    })
  }
}

fn fill_in_for(edit db: State, person_id: Str, typed: Str) {
  _ = db.names.update(person_id, name => { name = UserName(name.replace("§", typed)) })
  for (id, tale) in db.tales.all().to_list() {
    stored = db.versions.get((id, person_id)) else continue
    version = stored.read(private_rows.read_as(person_id)) else panic("it's theirs")
    sentences = filled(version.sentences, typed)
    db.versions.put((id, person_id), Private(person_id, Version { sentences }))
    if db.heaps.get(id) is some(row) and row.read(private_rows.read_as(id)) is some(heap) {
      db.heaps.put(id, Private(id, Heap { bones: filled(heap.bones, typed) }))
    } else {
      db.tales.put(id, Tale { ..tale, title: tale.title.map(it => Title(it.replace("§", typed))) })
    }
  }
}

fn filled(sentences: [Sentence], typed: Str) -> List<Sentence> {
  sentences.map(sentence => Sentence(sentence.replace("§", typed)))
}

data Notices {}
Notices is jobs.Queue { name = "notices" }

fn queue_each(notices: Text) {
  database.change(rules.no_caller(), (_, tx) => {
    for notice in notices.lines() { Notices {}.add(edit tx, "", Text(notice)) }
  })
}
