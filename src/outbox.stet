// What a person has yet to be sent. Nothing waits for a slow reader, so an outbox has a limit.

const max_size = 16 << 10  // A person who falls further behind than this is disconnected.

// If `is_last` is set, the connection ends after this text.
pub data Outbox { text: Text = "", is_last: Bool = false }

pub fn Outbox.add(edit self, text: Str) {
  claim @mail() == (old self).mail().plus(text)

  if @is_last { return }
  @is_last = @text.size + text.size > max_size
  @text.add(if @is_last { "You fell too far behind.\n" } else { text })
}

// An outbox as claims see it. They can add to this without proving that the sum fits in a Text.
pub spec data Mail { text: [u8], is_last: Bool }

pub spec fn no_mail() -> Mail { Mail { text: [], is_last: false } }

pub spec fn Outbox.mail(self) -> Mail { Mail { text: @text.bytes, is_last: @is_last } }

// The text is added if there's room for it.
pub spec fn Mail.plus(self, text: [u8]) -> Mail {
  if @is_last {
    self
  } else if @text.size + text.size > max_size {
    @cut_off()
  } else {
    Mail { text: @text + text, is_last: false }
  }
}

// A full outbox ends with the reason, in place of what didn't fit.
pub spec fn Mail.cut_off(self) -> Mail {
  Mail { text: @text + "You fell too far behind.\n", is_last: true }
}
