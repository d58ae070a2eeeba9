// The mail that tells a speaker of a decision, and the chairs that an accepted speaker has left.
import error
import json { Json }
import logging
import smtp
import server/backend { Tx }
import server/jobs
import server/mail
import ./mail_settings
import ./roles { Role }
import ./state { database }

// Mail can be late or out of order, and can reach someone who is no longer a chair. So it says only
// that something has happened, and links to the screen that shows how things stand.
type News = decided | reopened | dropped_out
data Notice { user_id: Text, news: News }

News is Json { is_saved = true }
Notice is Json { is_saved = true }

data Notices {}

Notices is jobs.Queue {
  name = "notices"
  Value = Notice
}

pub fn tell_speaker(edit tx: Tx, speaker_id: Str, is_reopened: Bool) {
  news = if is_reopened { News.reopened } else { News.decided }
  Notices {}.add(edit tx, speaker_id, Notice { user_id: speaker_id, news })
}

pub fn tell_chairs_of_dropout(edit tx: Tx) {
  chairs = tx.members.list().items.filter(it => it.role >= Role.chair.rank() and not it.disabled)
  for chair in chairs {
    Notices {}.add(edit tx, chair.id, Notice { user_id: chair.id, news: :dropped_out })
  }
}

// A mail is given up only once it has reached both of these. Counting tries, which are soon ten
// minutes apart, keeps a server that was stopped for days from giving up at its first.
const min_age = 72h
const min_tries = 500

// Runs until the server stops. The pace is `:exact` so that no mail's failure delays another's, and
// `send_or_give_up` alone decides when to stop trying.
pub fn send_queued() {
  options = jobs.Options { waits: jobs.doubling(1s, 10m), give_up: :not_ever, max_concurrent: 8 }
  Notices {}.run_calls(database, :exact, send_or_give_up, options: options)
}

fn send_or_give_up(job: jobs.Job<Notice>) {
  member = database.members().get(job.value.user_id) else return
  send(job, member.name) catch failure {
    // A sending limit or a full mailbox can be worded as final, so only the reason is passed on.
    reason = error.other("{failure}")
    if job.earlier_tries + 1 < min_tries or Clock.now() - job.added_at < min_age { fail reason }

    logging.error("gave up mailing {member.name} about {subject(job.value.news)}: {failure}")
    fail jobs.give_up(reason)
  }
}

fn send(job: jobs.Job<Notice>, to: Str) {
  address = smtp.Address.parse_international(to) else fail error.other("bad address")
  mailer = mail_settings.mailer()
  message = smtp.Mail {
    sender: smtp.Mailbox { name: "", address: mailer.sender },
    to: [smtp.Mailbox { name: "", address }],
    subject: subject(job.value.news),
    text: body(job.value.news, database.state().conference.name, mail_settings.site_url()),
  }

  jobs.require_sent(mail.try_send_smtp(mailer.relay, job.idempotency_key, message))
}

table subject(news: News) -> Str {
  :decided     => "There's a decision on your proposal"
  :reopened    => "A decision on your proposal has been undone"
  :dropped_out => "An accepted talk has been withdrawn"
}

fn body(news: News, conference: Str, site_url: Href) -> Text {
  if news is :dropped_out {
    link: Href = "{site_url}/program"
    return "A speaker has left the program of {conference}. To fill their opening, go to:\n\n{link}\n"
  }

  link: Href = "{site_url}/proposals"
  "The chairs of {conference} have news for you. To see where your proposals stand, go to:\n\n{link}\n"
}
