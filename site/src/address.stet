// The address that someone signs in with, which is what tells two people of one name apart.
import icons { Icon }

// Nothing that a person types is ever drawn like this, so it can't be imitated.
pub view Address(email: Str, ...p) {
  <p class="address" ...><Icon name={icons.mail}/><span dir="ltr" translate="no">{email}</span></p>
}

// A card's buttons are described by its address, since two cards' labels may be the same.
pub fn address_id(person_id: Str) -> HtmlName { "address-{person_id}" }
