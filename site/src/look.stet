// How to sketch a cat, going by the words in its markings.

pub type Coat = black | grey | ginger | tabby | tortoiseshell | white | unknown

pub type Mark = bib | socks | blaze | tail_tip | ringed_tail | kinked_tail | notched_ear

pub data Look { coat: Coat, marks: List<Mark> }

// The first marking that names a coat decides it. Words that aren't known just aren't drawn.
pub fn Look.of(markings: [Text]) -> Look {
  present = markings.filter(it => not it.starts_with("no ") and not it.starts_with("not "))
  var marks = present.filter_map(marking => mark_in(marking))
  if present.has("tuxedo") { marks.extend([Mark.bib, Mark.socks]) }
  Look { coat: present.filter_map(marking => coat_in(marking)).first() else :unknown, marks }
}

fn coat_in(marking: Str) -> Coat? {
  // The color in "white bib" or "black paws" isn't the coat's.
  words = marking.words().list()
  if mark_in(marking) is not none or words.any(word => word is "tail" | "paws" | "face" | "ear") {
    return none
  }

  words.filter_map(word => coat_named(word)).first()
}

table coat_named(word: Str) -> Coat? {
  "black" or "tuxedo"                     => :black
  "grey" or "gray"                        => :grey
  "ginger" or "orange"                    => :ginger
  "tabby"                                 => :tabby
  "tortoiseshell" or "tortie" or "calico" => :tortoiseshell
  "white"                                 => :white
  else                                    => none
}

table mark_in(marking: Str) -> Mark? {
  "white bib" or "bib" or "white chest"    => :bib
  "white socks" or "socks" or "white paws" => :socks
  "white blaze" or "blaze"                 => :blaze
  "white tail tip"                         => :tail_tip
  "ringed tail" or "striped tail"          => :ringed_tail
  "kinked tail" or "bent tail"             => :kinked_tail
  "notched ear" or "torn ear"              => :notched_ear
  else                                     => none
}
