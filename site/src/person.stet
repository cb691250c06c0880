// How every screen shows a member's name and her email address.
import icons { Icon }

// It reads in its own direction, and leaves the words beside it in theirs.
pub view Name(name: Str) { <bdi>{name}</bdi> }

// A name can spell out an address, but can't draw this box.
pub view EmailAddress(address: Str) {
  <span class="email" dir="ltr"><Icon name={icons.mail}/><span>{address}</span></span>
}
