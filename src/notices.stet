// The mail that tells a speaker of a decision, and the chairs that an accepted speaker has left.
import error
import json { Json }
import smtp
import server/backend { Tx }
import server/jobs
import server/mail
import ./mail_settings
import ./roles { Role }
import ./state { database }

// Mail can be late or out of order, and can reach someone who is no longer a chair. So it says only
// that something has happened, and links to the screen that shows how things stand.
type News = decided | reopened | dropped_out
data Notice { user_id: Text, news: News }

News is Json { is_saved = true }
Notice is Json { is_saved = true }

data Notices {}

Notices is jobs.Queue {
  name = "notices"
  Value = Notice
}

pub fn tell_speaker(edit tx: Tx, speaker_id: Str, is_reopened: Bool) {
  news = if is_reopened { News.reopened } else { News.decided }
  Notices {}.add(edit tx, speaker_id, Notice { user_id: speaker_id, news })
}

pub fn tell_chairs_of_dropout(edit tx: Tx) {
  chairs = tx.members.list().items.filter(it => it.role >= Role.chair.rank() and not it.disabled)
  for chair in chairs {
    Notices {}.add(edit tx, chair.id, Notice { user_id: chair.id, news: :dropped_out })
  }
}

// Runs until the server stops. A mail that fails is tried again later.
pub fn send_queued() { Notices {}.run_calls(database, :one_peer, send) }

fn send(job: jobs.Job<Notice>) {
  member = database.members().get(job.value.user_id) else return
  address =
    smtp.Address.parse_international(member.name) else fail jobs.give_up(error.other("bad address"))
  mailer = mail_settings.mailer()
  message = smtp.Mail {
    sender: smtp.Mailbox { name: "", address: mailer.sender },
    to: [smtp.Mailbox { name: "", address }],
    subject: subject(job.value.news),
    text: body(job.value.news, database.state().conference.name, mail_settings.site_url()),
  }

  jobs.require_sent(mail.try_send_smtp(mailer.relay, job.idempotency_key, message))
}

table subject(news: News) -> Str {
  :decided     => "There's a decision on your proposal"
  :reopened    => "A decision on your proposal has been undone"
  :dropped_out => "An accepted talk has been withdrawn"
}

fn body(news: News, conference: Str, site_url: Href) -> Text {
  if news is :dropped_out {
    link: Href = "{site_url}/program"
    return "A speaker has left the program of {conference}. To fill their opening, go to:\n\n{link}\n"
  }

  link: Href = "{site_url}/proposals"
  "The chairs of {conference} have news for you. To see where your proposals stand, go to:\n\n{link}\n"
}
