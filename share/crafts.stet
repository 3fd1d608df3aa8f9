// What someone ranks a round as. An observer isn't looking for a partner.
pub type Craft = writer | art_director | observer

pub table Craft.title(self) -> Str {
  :writer       => "Writer"
  :art_director => "Art director"
  :observer     => "Not looking"
}
