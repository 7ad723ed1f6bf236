expect Look.of(["white bib", "dark tabby", "torn ear"])
  == Look { coat: :tabby, marks: [:bib, :notched_ear] }

expect Look.of(["black paws", "no white bib", "not ginger"]) == Look { coat: :unknown, marks: [] }
expect Look.of(["tuxedo"]) == Look { coat: :black, marks: [:bib, :socks] }
