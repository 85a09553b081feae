// The mail about someone's turn, or about a relay that has stopped. It has no sentence in it, but
// for the one that an untitled tale goes by.
import smtp
import time
import server/backend { User }
import server/jobs { Queue }
import server/mail
import ./mail_settings { Mailer }
import ./notices { Notice, Notices, Topic, is_current }
import ./state { State, database }
import ./tale { Tale }
import ./titles
import ./typed_text

// Friends who are playing together often take their turn sooner than this, and then get no mail.
const grace = 2m

export query is_wanted(user: User, db: State) -> Bool { not db.muted.has(user.id) }

export mutation set_wanted(user: User, edit db: State, is_wanted: Bool) {
  if is_wanted { db.muted.remove(user.id) } else { db.muted.put(user.id, true) }
}

// Sends the notices until the server stops. account_mail.stet logs what's wrong with the settings.
pub fn send_notices() {
  (mailer, site_url) = (mail_settings.mailer(), mail_settings.site_url()) catch _ { return }
  Notices {}.run_calls(database, :one_peer, job => send(job.value, job.added_at, mailer, site_url))
}

// One try at a queue's job.
pub fn send(notice: Notice, queued_at: Moment, mailer: Mailer, site_url: Href) {
  can_wait = notice.topic is :turn(_) | :back_to_host(_) | :ending
  if can_wait and Clock.now() < queued_at + grace { fail jobs.again_in(grace) }
  if letter_for(notice, mailer, site_url) is some(letter) {
    with mail.Transport = mailer.relay { jobs.require_sent(mail.try_send("", letter)) }
  }
}

// Returns none if the news is stale, or isn't wanted.
fn letter_for(notice: Notice, mailer: Mailer, site_url: Href) -> smtp.Mail? {
  db = database.state()
  tale = try db.tales.get(notice.tale_id)
  if not is_current(notice, tale, Clock.now()) or db.muted.has(notice.person_id) { return none }

  member = try database.members().get(notice.person_id)
  address = try smtp.Address.parse_international(member.name)
  (link, settings): (Href, Href) = ("{site_url}/tales/{notice.tale_id}", "{site_url}/account")

  // A subject is one line, and a name that an early release saved may not be.
  name = typed_text.on_one_line(titles.shown_to(db, notice.person_id, notice.tale_id, tale))
  smtp.Mail {
    sender: smtp.Mailbox { name: "The Jumbled Skeleton", address: mailer.sender },
    to: [smtp.Mailbox { name: "", address }],
    subject: "{subject(notice.topic)}: {name}",
    text: "{message(notice.topic, tale)}:\n{link}\n\nTo stop these emails, go to {settings}\n",
  }
}

table subject(topic: Topic) -> Str {
  :turn(_)         => "It's your turn"
  :reminder(_)     => "Your turn is running out"
  :miss(_)         => "You ran out of time"
  :back_to_host(_) => "Your tale is waiting for you"
  :ending          => "The skeleton is ready"
}

// The words that lead up to the link.
fn message(topic: Topic, tale: Tale) -> Text {
  writing = "{time_allowed(tale)}\n\nPut the bones in order, and add one of your own"
  warning = "If you miss another turn, you'll become a reader.\n\nSee the tale"
  match topic {
    :turn(_) => writing
    :reminder(_) => "Three quarters of your time has gone. {writing}"
    :miss(:sent_to_the_end) => "The bones passed on, and you went to the end of the line. {warning}"
    :miss(:given_again) => "Nobody else was in line, so you got the bones again. {warning}"
    :miss(:made_a_reader) =>
      "That was your second miss, so you became a reader.\n\nYou can still read how it ends"
    :back_to_host(_) =>
      "Time ran out before anyone had retold it.\n\nPut someone in line, and start it again"
    :ending => "Read every version, and see which bones held"
  }
}

// The server doesn't know anyone's time zone.
fn time_allowed(tale: Tale) -> Text {
  deadline = tale.deadline() else return "This turn has no time limit."
  (day, at) = (time.date(deadline), time.time_of_day(deadline))
  "This turn may take {tale.limit.label}, and ends at {at.hour.zero_pad(2)}:{at.minute.zero_pad(2)} UTC on {day}."
}
