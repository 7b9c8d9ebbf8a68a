// Tells an applicant by mail that a registrar has acted. The mail has only a link, since the names
// and the outcome shouldn't sit in an inbox.
import error
import json { Json }
import smtp
import server/backend { Tx }
import server/jobs
import server/mail
import ./mail_settings
import ./state { database }

data Notice { applicant_id: Text, inquiry_id: Text }

Notice is Json { is_saved = true }

data Notices {}

Notices is jobs.Queue {
  name = "news"
  Value = Notice
}

// The mail is saved with the change, so it's sent even if the server stops first.
pub fn tell(edit tx: Tx, applicant_id: Str, inquiry_id: Str) {
  Notices {}.add(edit tx, applicant_id, Notice { applicant_id, inquiry_id })
}

// Runs until the server stops.
pub fn send_all() { Notices {}.run_calls(database, :one_peer, send) }

fn send(job: jobs.Job<Notice>) {
  applicant = database.members().get(job.value.applicant_id) else return
  if applicant.disabled { return }

  address = smtp.Address.parse_international(applicant.name)
    else fail jobs.give_up(error.other("the applicant's address isn't valid"))
  (mailer, site_url) = (mail_settings.mailer(), mail_settings.site_url())
  link: Href = "{site_url}/inquiries/{job.value.inquiry_id}"
  message = smtp.Mail {
    sender: smtp.Mailbox { name: "Finding Our Branch", address: mailer.sender },
    to: [smtp.Mailbox { name: "", address }],
    subject: "There's news about your inquiry",
    text: "A registrar has a question or an answer for you. Sign in to read it:\n\n{link}\n",
  }

  with mail.Transport = mailer.relay {
    jobs.require_sent(mail.try_send(job.idempotency_key, message))
  }
}
