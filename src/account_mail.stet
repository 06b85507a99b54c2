// The mail that carries a code for choosing a password, and its settings.
import settings
import smtp
import server/mail
import server/password_reset
import ./state { database }

pub fn sender() -> Text {
  address = settings.parsed("MAIL_FROM", valid_address, "an email address")
  address else fail settings.invalid("MAIL_FROM", "must be set to the address that mail comes from")
}

fn valid_address(text: Str) -> Text? {
  _ = try smtp.Address.parse(text)
  text
}

pub fn relay() -> mail.Relay {
  smtp_relay = mail.relay("SMTP")
  if settings.has("SMTP_LOGIN") { smtp_relay.with_login_from_env("SMTP_LOGIN") } else { smtp_relay }
}

// Runs until the server stops.
pub fn send_codes(from: Str) {
  password_reset.mail_codes(
    from,
    database,
    code => "Someone asked to reset your password. If it wasn't you, ignore this mail.\n\n"
      + instructions(code, "an hour"),
    subject: "Reset your Strike and Dip Notebook password",
    lifetime: 1h,
    invitation_lifetime: 24h * 7,
    invitation_text: code => "Your course leader has added you to the field notebook.\n\n"
      + instructions(code, "a week"),
    invitation_subject: "Join the Strike and Dip Notebook",
  )
}

fn instructions(code: Str, lifetime: Str) -> Text {
  """
    To choose a password, POST it to the notebook's /reset with the code below.
    The code works once, within {lifetime}.

    {code}
    """
}
