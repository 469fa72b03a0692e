// The email that tells someone that they've been invited. It has no secret in it, since signing in
// with the address is what lets them in.
import error
import json { Json }
import smtp
import server/jobs
import server/mail
import server/saved_state { Tx }
import ../share/limits { invitation_days }
import ./mail_settings { Mailer }
import ./state { database }

data Letter { cook_id: Text, email: Text }

Letter is Json { is_saved = true }

data Invitations {}

Invitations is jobs.Queue {
  name = "invitations"
  Value = Letter
}

pub fn send_later(edit tx: Tx, cook_id: Str, email: Str) {
  Invitations {}.add(edit tx, cook_id, Letter { cook_id, email })
}

// Sends them until the server stops. account_mail.send_links logs what's wrong with the settings.
pub fn send_queued() {
  (mailer, site_url) = (mail_settings.mailer(), mail_settings.site_url()) catch _ { return }
  Invitations {}.run_calls(
    database,
    :one_peer,
    job => send(mailer, site_url, job.value.cook_id, job.value.email),
  )
}

fn send(mailer: Mailer, site_url: Href, cook_id: Str, email: Str) {
  if not database.state().invitations.has((cook_id, email)) { return }
  (name, cook_email) = (database.state().name_of(cook_id), database.state().email_of(cook_id))
  address = smtp.Address.parse(email) else fail jobs.give_up(error.other("bad address"))
  link: Href = "{site_url}/kitchens"
  message = smtp.Mail {
    sender: smtp.Mailbox { name: "Third Jar From the Left", address: mailer.sender },
    to: [smtp.Mailbox { name: "", address }],
    subject: "An invitation to a kitchen",
    text: """
      {name} ({cook_email}) finds things in the kitchen by touch, and would like you to say when you move, add or use up anything there.

      To join, sign in or create an account with this email address within {invitation_days} days:
      {link}

      If you don't know them, ignore this email.

      """,
  }

  with mail.Transport = mailer.relay { jobs.require_sent(mail.try_send("", message)) }
}
