<svg xmlns="http://www.w3.org/2000/svg" viewBox="0 0 400 240">
  <path fill="#0d1a14" opacity=".22" d="M0 176q100-14 200-6t200-4v74H0Z"/>
  <path fill="#0d1a14" opacity=".3" d="M63 178q-27 -61 -89 -77q69 21 95 77ZM65 178q-21 -75 -71 -93q56 25 77 93ZM67 178q-10 -66 -35 -82q30 22 41 82ZM69 178q-11 -95 -37 -118q32 30 43 118ZM71 178q-1 -76 -4 -95q9 25 10 95ZM73 178q10 -82 32 -102q-16 26 -26 102ZM75 178q15 -77 51 -97q-30 25 -45 97ZM77 178q17 -61 58 -76q-35 21 -52 76ZM79 178q30 -71 99 -89q-64 24 -93 89Z"/>
  <path fill="#0d1a14" opacity=".3" d="M330 176q-25 -56 -82 -70q64 20 88 70ZM332 176q-13 -51 -44 -63q37 19 50 63ZM334 176q-10 -72 -32 -90q29 24 38 90ZM336 176q-4 -58 -12 -72q15 20 18 72ZM338 176q5 -71 18 -88q-6 24 -12 88ZM340 176q13 -78 45 -98q-25 26 -39 98ZM342 176q21 -70 70 -88q-43 24 -64 88ZM344 176q25 -58 83 -73q-52 21 -77 73Z"/>
  <path fill="#08120d" opacity=".8" d="M-4 244q-39 -117 -131 -147q101 38 140 147ZM-2 244q-19 -94 -64 -117q54 32 73 117ZM0 244q-19 -101 -65 -126q54 34 74 126ZM2 244q-7 -121 -25 -151q26 39 34 151ZM4 244q-3 -115 -9 -143q15 38 18 143ZM6 244q4 -119 13 -149q0 39 -4 149ZM8 244q11 -128 36 -159q-16 41 -27 159ZM10 244q23 -137 77 -171q-45 43 -68 171ZM12 244q33 -128 109 -159q-67 41 -100 159ZM14 244q42 -115 141 -144q-90 38 -132 144Z"/>
  <path fill="#08120d" opacity=".8" d="M389 244q-23 -74 -76 -92q62 27 85 92ZM391 244q-23 -115 -76 -144q62 38 85 144ZM393 244q-12 -105 -40 -131q37 35 49 131ZM395 244q-5 -92 -17 -115q21 32 26 115ZM397 244q2 -109 8 -136q3 36 1 136ZM399 244q5 -85 16 -107q-2 30 -7 107ZM401 244q20 -118 68 -148q-39 39 -59 148ZM403 244q21 -109 70 -136q-40 36 -61 136ZM405 244q23 -72 77 -90q-45 27 -68 90Z"/>
</svg>
