// The notices that earlier releases queued. Nothing adds to their queue now, and this file can go
// once no server's data or backup has one waiting.
import json { Json }
import server/jobs
import ./mail_settings
import ./news
import ./notices
import ./state { database }
import ./tale { Tale }

type Topic =
  | turn_or_ending
  | back_to_host
  | reminder
  | sent_to_the_end
  | given_again
  | made_a_reader

Topic is Json

// `topic_of` says what `since` and `clock` meant for each topic.
data Notice {
  tale_id: Text,
  person_id: Text,
  since: Moment,
  topic: Topic = :turn_or_ending,
  clock: Moment? = none,
}

Notice is Json { is_saved = true }

data Notices {}

Notices is jobs.Queue {
  name = "notices"
  Value = Notice
}

// Sends each as one of today's notices, until the server stops.
pub fn send_leftovers() {
  (mailer, site_url) = (mail_settings.mailer(), mail_settings.site_url()) catch _ { return }
  Notices {}.run_calls(database, :one_peer, job => {
    (tale_id, person_id) = (job.value.tale_id, job.value.person_id)
    if database.state().tales.get(tale_id) is some(tale)
        and topic_of(job.value, tale) is some(topic) {
      news.send(notices.Notice { tale_id, person_id, topic }, job.added_at, mailer, site_url)
    }
  })
}

// Only its tale tells a turn's notice from an ending's, which is why this isn't an `upgrade`.
// Returns none if the tale has moved on since.
fn topic_of(notice: Notice, tale: Tale) -> notices.Topic? {
  match notice.topic {
    :turn_or_ending if tale.since != notice.since => none
    :turn_or_ending if tale.stage is :ended => :ending

    // The earliest name no clock, and are good for any in their turn.
    :turn_or_ending => :turn(notice.clock else tale.clock_started)
    :reminder => :reminder(clock_started: notice.since)
    :back_to_host => :back_to_host(stage_began: notice.since)
    :sent_to_the_end => :miss(:sent_to_the_end)
    :given_again => :miss(:given_again)
    :made_a_reader => :miss(:made_a_reader)
  }
}
