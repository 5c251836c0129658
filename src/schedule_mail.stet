// The form that a notice and a morning mail share, and how either is sent.
import error
import smtp
import server/mail
import ./mail_settings { Mailer }
import ./names

// `next_step` introduces the link that ends the mail.
pub data Letter { headline: Text, news: Text, next_step: Text }

// Makes one try. Its caller is a job, which decides whether to make another.
pub fn try_send(mailer: Mailer, email: Str, letter: Letter) -> error.Verdict<Text> {
  address =
    smtp.Address.parse_international(email) else return :give_up(error.other("bad address"), none)
  message = smtp.Mail {
    sender: smtp.Mailbox { name: names.app_name, address: mailer.sender },
    to: [smtp.Mailbox { name: "", address }],
    subject: subject_for(letter.headline),
    text: "{letter.news}\n\n{letter.next_step}: {mailer.site_url}\n",
  }

  with mail.Transport = mailer.relay { mail.try_send("", message) }
}

// A subject has to be one short line, whatever is in people's names.
fn subject_for(headline: Str) -> Text { headline.words().list().join(" ").first_bytes(150) }
