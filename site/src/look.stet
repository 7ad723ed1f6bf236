// How to sketch a cat, going by the words in its markings.
import ./tally { Tally }

// Of two coats that tie, the earlier one here is drawn.
pub type Coat = black | grey | ginger | tabby | tortoiseshell | white | unknown

// What can be drawn on top of the coat.
pub type Feature = bib | socks | blaze | tail_tip | ringed_tail | kinked_tail | notched_ear

pub data Look { coat: Coat, features: List<Feature> }

// Words that aren't known just aren't drawn.
pub fn Look.of(markings: [Tally]) -> Look {
  present =
    markings.filter(it => not it.word.starts_with("no ") and not it.word.starts_with("not "))
  var features = present.filter_map(it => feature_in(it.word))
  if present.any(it => it.word == "tuxedo") { features.extend([Feature.bib, Feature.socks]) }
  best = present.filter_map(it => hint_in(it)).max_by(it => (it.is_firm, it.count, -Int(it.coat)))
  Look {
    coat: best?.coat else :unknown,
    features: Feature.all.filter(feature => features.has(feature)),
  }
}

// A hint is firm if its marking ends in a coat's name, as "dark grey" does. Any other, such as
// "black stripes", may be about just a part of the cat.
data Hint { coat: Coat, is_firm: Bool, count: Int }

fn hint_in(marking: Tally) -> Hint? {
  coat = try coat_in(marking.word)
  is_firm = coat_named(try marking.word.words().list().last()) is not none
  if coat is :white and not is_firm { return none }
  Hint { coat, is_firm, count: marking.count }
}

fn coat_in(marking: Str) -> Coat? {
  // The color in "white bib" or "black paws" isn't the coat's.
  words = marking.words().list()
  if feature_in(marking) is not none
      or words.any(word => word is "tail" | "paws" | "face" | "ear") {
    return none
  }

  words.filter_map(word => coat_named(word)).first()
}

table coat_named(word: Str) -> Coat? {
  "black" or "tuxedo"                     => :black
  "grey" or "gray"                        => :grey
  "ginger" or "orange"                    => :ginger
  "tabby"                                 => :tabby
  "tortoiseshell" or "tortie" or "calico" => :tortoiseshell
  "white"                                 => :white
  else                                    => none
}

table feature_in(marking: Str) -> Feature? {
  "white bib" or "bib" or "white chest"    => :bib
  "white socks" or "socks" or "white paws" => :socks
  "white blaze" or "blaze"                 => :blaze
  "white tail tip"                         => :tail_tip
  "ringed tail" or "striped tail"          => :ringed_tail
  "kinked tail" or "bent tail"             => :kinked_tail
  "notched ear" or "torn ear"              => :notched_ear
  else                                     => none
}
