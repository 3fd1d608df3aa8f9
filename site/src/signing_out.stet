// Signing out erases the account's unsent work, since a ranking is secret and a device may be
// shared. Stet's `erase_unsent_at_sign_out` would also erase it when a session merely ends.
import calls
import drafts

var is_erasing = false

pub action erase_and_sign_out() {
  @is_erasing = true
  erase_unsent()
  Server.sign_out("/")
}

// A sign-out waits for any draft that's being sent, and that's stored again if it doesn't get
// there.
task erase_again {
  await calls.at_sign_out(() => if @is_erasing { erase_unsent() })
}

// The area is the signed-in account's own, so this leaves other people's work alone.
fn erase_unsent() {
  for draft in copy drafts.all { drafts.discard(draft) }
  for key in Storage.keys(:unsent) { _ = Storage.set(:unsent, key, none) }
}
