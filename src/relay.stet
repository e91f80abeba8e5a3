// Hands one mail to the relay, and says by its failure how a queue should go on.
import error
import settings
import smtp
import server/jobs
import server/mail
import ./farm

pub fn from_settings() -> mail.Relay {
  relay = mail.relay("SMTP")
  if settings.has("SMTP_LOGIN") { relay.with_login_from_env("SMTP_LOGIN") } else { relay }
}

pub spec fn was_taken() -> Bool {
  any mail.send(_, _, _) returned sent {
    any mail.verdict(judged) returned :done(_) { identical(judged, sent) }
  }
}

// Each try with the same `key` has the same Message-ID, so that a mailbox can hide a second copy.
pub fn deliver(to: Str, subject: Str, text: Str, key: Str?) {
  claim if succeeds { was_taken() }

  address = smtp.Address.parse(to) else panic("it was an address when it was written")
  from = farm.get().mail_from
  domain = from.as_str().cut('@').1 else panic("an address has a domain")
  message = smtp.Mail {
    sender: smtp.Mailbox { name: "Oxygen forecast", address: from },
    to: [smtp.Mailbox { name: "", address }],
    subject,
    text,
    message_id: key.map(id => "{id}@{domain}"),
  }

  sent = mail.send(settings.Given<mail.Relay>.get(), message, mail.Options { command_timeout: 20s })

  // The library takes a 530 for the relay's own trouble, and would have the whole queue pause. But
  // once the relay has been given the address, a refusal may be of that alone.
  if sent is :retry(receipt)
      and receipt.is_server_fault
      and receipt.code >= 400
      and receipt.stage is :recipients | :data | :body | :end_of_data {
    fail error.other("the mail was refused ({receipt.code}), perhaps for want of SMTP_LOGIN")
  }

  // `require_sent` would give up at a refusal, but a relay that's over its sending limit may answer
  // as it does for an unknown address.
  verdict = mail.verdict(sent)
  if verdict is :give_up(refusal, _) { fail refusal }
  jobs.require_sent(verdict)
}
