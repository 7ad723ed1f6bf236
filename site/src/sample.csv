Sighting,Camera,Easting,Northing,Time,Markings,Aroha,Callum
S01,Woolshed,1421380,4917340,2026-05-02 19:24,ginger; ringed tail,Gingernut,Big Red
S02,Old Quarry,1422610,4917020,2026-05-03 03:49,black,Marmite,Shadow
S03,Tītī Slope,1425510,4918270,2026-05-03 20:10,tabby; ringed tail; notched ear,Tiger,Stripes
S04,Shag Rock,1424230,4918880,2026-05-04 01:34,tortoiseshell; white bib,Pavlova,Patchwork
S05,Dune Track,1424740,4915930,2026-05-04 03:47,grey; notched ear; ringed tail,Pumice,Earl Grey
S06,Kōwhai Bend,1422390,4918210,2026-05-04 21:58,black; notched ear,Marmite,Shadow
S07,Penguin Beach,1425720,4916720,2026-05-05 00:24,ginger; white tail tip,Jaffa,Big Red
S08,Dune Track,1424740,4915930,2026-05-05 03:54,black; white tail tip,Pango,Vader
S09,Trig Point,1423580,4917830,2026-05-06 03:23,black,Pango,Sooty
S10,Trig Point,1423580,4917830,2026-05-06 19:55,grey; white socks,Kohu,Earl Grey
S11,Woolshed,1421380,4917340,2026-05-07 00:00,tabby; white socks,Tiger,Socks
S12,Tītī Slope,1425510,4918270,2026-05-07 18:48,tortoiseshell; white blaze; white bib,Pavlova,Patchwork
S13,Lagoon,1423660,4916330,2026-05-08 02:38,grey; notched ear,Pumice,Earl Grey
S14,Trig Point,1423580,4917830,2026-05-08 19:42,tortoiseshell; white blaze,,Patchwork
S15,Woolshed,1421380,4917340,2026-05-09 22:41,ginger; white bib,Gingernut,Big Red
S16,Tītī Slope,1425510,4918270,2026-05-09 22:58,ginger; white tail tip,Jaffa,Big Red
S17,Old Quarry,1422610,4917020,2026-05-10 02:15,blurred,,
S18,Lagoon,1423660,4916330,2026-05-11 01:19,black; kinked tail,Pango,Sooty
S19,Rātā Saddle,1424690,4917380,2026-05-11 03:43,black; white tail tip,Pango,Vader
S20,Fence Line,1420620,4916310,2026-05-11 20:44,ginger; white bib; ringed tail,Gingernut,Big Red
S21,Lagoon,1423660,4916330,2026-05-12 06:01,white; kinked tail,Jandal,Ghost
S22,Shag Rock,1424230,4918880,2026-05-12 19:49,grey; white socks; white bib,Misty,Earl Grey
S23,Flax Gully,1421930,4916040,2026-05-12 23:16,tabby; white socks,Hokey Pokey,Socks
S24,Dune Track,1424740,4915930,2026-05-13 04:18,white,Jandal,Ghost
S25,Old Quarry,1422610,4917020,2026-05-13 19:00,black; white bib,Marmite,Sooty
S26,Flax Gully,1421930,4916040,2026-05-14 05:16,ginger; white bib; ringed tail,Gingernut,Big Red
S27,Lighthouse,1426380,4918940,2026-05-14 19:21,tortoiseshell; white blaze,Pavlova,Patchwork
S28,Lagoon,1423660,4916330,2026-05-14 23:31,tabby; white socks,Hokey Pokey,Socks
S29,Old Quarry,1422610,4917020,2026-05-16 04:09,tabby; white socks; white bib,Hokey Pokey,Socks
S30,Dune Track,1424740,4915930,2026-05-17 00:01,tabby; ringed tail,Hokey Pokey,Stripes
S31,Woolshed,1421380,4917340,2026-05-17 03:05,black; notched ear,Marmite,Shadow
S32,Penguin Beach,1425720,4916720,2026-05-17 03:26,black,Pango,Vader
S33,Penguin Beach,1425720,4916720,2026-05-18 01:18,tabby; ringed tail,Tiger,Stripes
S34,Rātā Saddle,1424690,4917380,2026-05-18 20:26,black; white bib; kinked tail,Pango,Sooty
S35,Kōwhai Bend,1422390,4918210,2026-05-19 01:24,black; notched ear,Marmite,Shadow
S36,Trig Point,1423580,4917830,2026-05-19 06:19,grey,Misty,Earl Grey
S37,Rātā Saddle,1424690,4917380,2026-05-19 19:09,ginger,Jaffa,Big Red
S38,Flax Gully,1421930,4916040,2026-05-19 23:31,black; white bib; white socks; white blaze,Magpie,Tux
S39,Lagoon,1423660,4916330,2026-05-20 04:09,black; kinked tail,Marmite,Sooty
S40,Shag Rock,1424230,4918880,2026-05-21 21:22,grey; white socks,Kohu,Earl Grey
S41,Fence Line,1420620,4916310,2026-05-22 01:12,black; white socks; white blaze,Magpie,Tux
S42,Lighthouse,1426380,4918940,2026-05-22 01:31,black; white bib; white socks,Magpie,Tux
S43,Trig Point,1423580,4917830,2026-05-22 04:52,black; white bib; kinked tail,Marmite,Sooty
S44,Fence Line,1420620,4916310,2026-05-22 19:29,black; white bib; white socks; white blaze,Magpie,Tux
S45,Flax Gully,1421930,4916040,2026-05-23 03:14,tabby; white socks; white bib,Hokey Pokey,Socks
S46,Rātā Saddle,1424690,4917380,2026-05-23 22:19,tabby; ringed tail; notched ear,Hokey Pokey,Stripes
S47,Tītī Slope,1425510,4918270,2026-05-24 05:30,ringed tail,,
S48,Penguin Beach,1425720,4916720,2026-05-25 01:49,tabby,Hokey Pokey,Stripes
S49,Kōwhai Bend,1422390,4918210,2026-05-25 06:08,,,
S50,Woolshed,1421380,4917340,2026-05-26 03:41,black; white bib; white blaze,Magpie,Tux
S51,Penguin Beach,1425720,4916720,2026-05-27 01:57,white; kinked tail,Jandal,Ghost
S52,Old Quarry,1422610,4917020,2026-05-28 03:18,ginger; white bib,Gingernut,Big Red
S53,Kōwhai Bend,1422390,4918210,2026-05-28 05:48,grey; white socks; white bib,Kohu,Earl Grey
S54,Lighthouse,1426380,4918940,2026-05-31 02:49,tortoiseshell; white blaze,Pavlova,Patchwork
