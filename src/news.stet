// The mail that tells someone it's their turn, or that a relay has ended. It never has a sentence
// in it.
import json { Json }
import smtp
import server/backend { Tx, User }
import server/jobs
import server/mail
import ./mail_settings { Mailer }
import ./state { State, database }
import ./tale { Tale }

// Friends who are playing together often take their turn sooner than this, and then get no mail.
const grace = 2m

// `since` tells which turn it's about.
data Notice { tale_id: Text, person_id: Text, since: Moment }
Notice is Json { is_saved = true }

data Notices {}

Notices is jobs.Queue {
  name = "notices"
  Value = Notice
}

export query is_wanted(user: User, db: State) -> Bool { not db.muted.has(user.id) }

export mutation set_wanted(user: User, edit db: State, is_wanted: Bool) {
  if is_wanted { db.muted.remove(user.id) } else { db.muted.put(user.id, true) }
}

// Call this in the change that begins a turn or ends a relay.
pub fn announce(edit tx: Tx, id: Str, tale: Tale) {
  for person_id in tale.people() {
    if person_id != tx.user_id and (tale.stage is :ended or tale.holder() == person_id) {
      Notices {}.add(edit tx, person_id, Notice { tale_id: id, person_id, since: tale.since })
    }
  }
}

// Sends the notices until the server stops. account_mail.stet logs what's wrong with the settings.
pub fn send_notices() {
  (mailer, site_url) = (mail_settings.mailer(), mail_settings.site_url()) catch _ { return }
  Notices {}.run_calls(database, :one_peer, job => {
    if Clock.now() < job.added_at + grace { fail jobs.again_in(grace) }
    if letter_for(job.value, mailer, site_url) is some(letter) {
      with mail.Transport = mailer.relay { jobs.require_sent(mail.try_send("", letter)) }
    }
  })
}

// Returns none if the news is stale, or isn't wanted.
fn letter_for(notice: Notice, mailer: Mailer, site_url: Href) -> smtp.Mail? {
  db = database.state()
  tale = try db.tales.get(notice.tale_id)
  is_theirs = tale.stage is :ended or tale.holder() == notice.person_id
  if tale.since != notice.since or not is_theirs or db.muted.has(notice.person_id) { return none }

  member = try database.members().get(notice.person_id)
  address = try smtp.Address.parse_international(member.name)
  (link, settings): (Href, Href) = ("{site_url}/tales/{notice.tale_id}", "{site_url}/account")
  (subject, action) = if tale.stage is :ended {
    ("The skeleton is ready", "Read every version, and see which bones held")
  } else {
    ("It's your turn", "Put the bones in order, and add one of your own")
  }

  smtp.Mail {
    sender: smtp.Mailbox { name: "The Jumbled Skeleton", address: mailer.sender },
    to: [smtp.Mailbox { name: "", address }],
    subject: "{subject}: {tale.title.words().list().join(" ")}",
    text: "{action}:\n{link}\n\nTo stop these emails, go to {settings}\n",
  }
}
