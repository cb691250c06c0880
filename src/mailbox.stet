// One mailbox can have many addresses, and is still one neighbor.
import calls
import unicode
import server/members { Members }

// Two addresses are one mailbox if their keys are equal. Nothing is saved or mailed by its key.
fn mailbox_key(address: Str) -> Text {
  folded = unicode.fold_simple(address)
  (tagged, some(domain)) = folded.cut('@') else panic("every account's name is an email address")
  (user, _) = tagged.cut('+')
  is_gmail = domain is "gmail.com" | "googlemail.com"
  if is_gmail { "{user.replace(".", "")}@gmail.com" } else { "{user}@{domain}" }
}

// Mail software rewrites other characters, as bücher to xn--bcher-kva, and not all in the same way.
// So there's no telling whose mailbox such an address is.
pub fn check_is_ascii(address: Str) {
  if not address.is_ascii() {
    fail calls.invalid(
      "An address can only have plain letters from a to z, digits and punctuation, since one with other characters could be someone else's mailbox in another spelling.",
      field: "email",
    )
  }
}

// The others include those who are disabled, or have only been invited.
pub fn shares_mailbox(accounts: Members, member_id: Str) -> Bool {
  member = accounts.get(member_id) else return false
  own = mailbox_key(member.name)
  accounts.list().items.any(other => other.id != member_id and mailbox_key(other.name) == own)
}
