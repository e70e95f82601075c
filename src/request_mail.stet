// Tells an owner that a request is waiting, since the owner of an unwatched run isn't looking at
// the board. The leader's words stay out of the mail.
import error
import smtp
import server/jobs
import server/mail
import ./access
import ./mail_settings { Mailer }
import ./state { database }

// Each job holds a run's id.
pub data RequestMails {}

pub RequestMails is jobs.Queue { name = "request_mails" }

// Runs until the server stops. `account_mail.send_links` logs what's wrong with the settings.
pub fn send_queued() {
  (mailer, site_url) = (mail_settings.mailer(), mail_settings.site_url()) catch _ { return }

  // The leader has been told that the owner will get it, so it's tried until the request is over.
  RequestMails {}.run_calls(
    database,
    :one_peer,
    job => send(mailer, site_url, job.value),
    options: jobs.Options { give_up: :not_ever },
  )
}

fn send(mailer: Mailer, site_url: Href, run_id: Str) {
  // Returning ends the job. Apart from that, only an answer or a withdrawal does.
  claim if succeeds { jobs.require_sent returned _ }

  run = database.state().runs.get(run_id) else panic("a run that was asked about isn't deleted")

  // The request needs no answer for now, but will again if the run comes back to the board.
  if not access.is_on_board(database.state(), run) { fail jobs.again_in(5m) }

  owner = database.members().get(run.owner_id) else panic("an account that has runs isn't removed")
  address = smtp.Address.parse_international(owner.name)
    else fail error.other("mail: the address of a run's owner can't be read")
  link: Href = "{site_url}/runs/{run_id}"
  message = smtp.Mail {
    sender: smtp.Mailbox { name: "Is It Converging", address: mailer.sender },
    to: [smtp.Mailbox { name: "", address }],
    subject: "Please stop or defend a run",
    text: """
      A group leader has asked you to stop or defend {run.details.title}.
      It stays on the board until you decide.

      {link}
      """,
  }

  jobs.require_sent(mail.try_send_smtp(mailer.relay, "", message))
}
