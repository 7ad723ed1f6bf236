// A cat that's drawn from its noted markings. The style sheet colors it by its coat.
import ../look { Look }
import ../tally { Tally }

pub view Sketch(markings: List<Tally>) {
  live look = Look.of(markings)

  <svg class="sketch {@look.coat.name}" viewBox="20 4 184 184" aria-hidden="true">
    <ellipse class="shadow" cx="106" cy="179" rx="70" ry="7"/>
    <Tail look={@look}/>
    <Body look={@look}/>
    <Head look={@look}/>
  </svg>
}

view Tail(look: Look) {
  path = if look.features.has(:kinked_tail) {
    "M140 167C174 172 182 150 174 126L193 114 184 94"
  } else {
    "M140 167C178 172 186 146 177 122 173 110 175 99 183 92"
  }

  <g class="tail">
    <path d={path}/>
    if look.features.has(:ringed_tail) { <path class="rings" d={path}/> }
    if look.features.has(:tail_tip) { <path class="tip" d={path} pathLength="100"/> }
  </g>
}

view Body(look: Look) {
  <path class="fur" d="M74 76C60 98 48 130 50 156q1 22 26 22h48q25 0 26-22C152 130 140 98 126 76Z"/>
  if look.coat is :tabby | :ginger {
    <path
      class="stripes"
      d="M66 101q7 5 14 4M59 117q8 6 17 5M54 134q8 6 18 5M53 151q8 5 18 4M134 101q-7 5-14 4M141 117q-8 6-17 5M146 134q-8 6-18 5M147 151q-8 5-18 4"
    />
  }
  if look.coat is :tortoiseshell {
    <path
      class="patches"
      d="M66 96q16 2 12 18t-22 14q3-17 10-32ZM141 118q10 20 7 40-18 4-22-12t15-28ZM54 146q14-6 20 6t-16 16q-5-8-4-22Z"
    />
  }
  if look.features.has(:bib) {
    <path class="pale bib" d="M80 86h40q0 26-20 44-20-18-20-44Z"/>
  }
  <path class="crease" d="M79 128q2 22 2 42M121 128q-2 22-2 42M100 136v36"/>
  if look.features.has(:socks) {
    <path class="pale socks" d="M82 154q9 5 17 0v20H82ZM101 154q8 5 17 0v20h-17Z"/>
  }
  for x in [66, 134, 90, 110] {
    <ellipse class="paw" class.pale={look.features.has(:socks)} cx={x} cy="175" rx="11" ry="6"/>
  }
}

view Head(look: Look) {
  <path class="fur" d="M66 52Q60 28 65 11q17 7 29 22Z"/>
  <path class="inner-ear" d="M70 40q-2-11 0-20 8 5 14 13Z"/>
  if look.features.has(:notched_ear) {
    <path class="fur notched" d="M134 52q3-9 3-17l-13-6 13-8-2-10q-17 7-29 22Z"/>
  } else {
    <path class="fur" d="M134 52q6-24 1-41-17 7-29 22Z"/>
    <path class="inner-ear" d="M130 40q2-11 0-20-8 5-14 13Z"/>
  }
  <path
    class="fur face"
    d="M100 29c22 0 36 14 39 36-4 17-20 27-39 27S65 82 61 65c3-22 17-36 39-36Z"
  />
  if look.coat is :tabby | :ginger {
    <path class="stripes" d="M100 32v14M90 34l2 10M110 34l-2 10M64 63l9 2M136 63l-9 2"/>
  }
  if look.coat is :tortoiseshell {
    <path class="patches" d="M101 30q30 0 37 33-14 10-26 4t-11-37Z"/>
  }
  if look.features.has(:blaze) {
    <path class="pale blaze" d="M100 35l5 28q12 7 10 18-15 15-30 0-2-11 10-18Z"/>
  }
  for x in [84, 116] {
    <ellipse class="eye" cx={x} cy="59" rx="7" ry="6"/>
    <ellipse class="pupil" cx={x} cy="59" rx="2" ry="5"/>
  }
  <path class="nose" d="M95 70h10l-5 6Z"/>
  <path class="crease" d="M100 76q-2 7-9 4M100 76q2 7 9 4"/>
  <path class="whiskers" d="M84 74 52 70M84 78l-30 5M116 74l32-4M116 78l30 5"/>
}
