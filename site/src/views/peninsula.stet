// The land under the sample survey. It's drawn in tens of meters from its northwest corner.
import ../projection { Projection }

const west_edge = 1_420_000
const north_edge = 4_920_000

const coast = """
  M-200 410Q-200 300 -110 315Q-20 330 20 320Q60 310 65 270Q70 230 105 222Q140 215 155 177
  Q170 140 215 130Q260 120 285 140Q310 160 340 145Q370 130 385 97Q400 65 430 70Q460 75 475 105
  Q490 135 525 130Q560 125 580 97Q600 70 640 67Q680 65 676 102Q672 140 641 157Q610 175 612 212
  Q615 250 592 265Q570 280 597 305Q625 330 602 357Q580 385 555 385Q530 385 520 417
  Q510 450 465 447Q420 445 400 432Q380 420 355 437Q330 455 290 437Q250 420 220 435
  Q190 450 150 432Q110 415 65 432Q20 450 -90 485Q-200 520 -200 410Z
  """

const hills = """
  M145 325Q130 300 160 275Q190 250 205 220Q220 190 260 197Q300 205 340 187Q380 170 405 145
  Q430 120 450 150Q470 180 515 170Q560 160 565 190Q570 220 545 250Q520 280 500 305
  Q480 330 440 320Q400 310 360 325Q320 340 275 345Q230 350 195 350Q160 350 145 325ZM240 297
  Q220 280 245 255Q270 230 315 210Q360 190 395 182Q430 175 470 187Q510 200 500 230
  Q490 260 450 265Q410 270 370 282Q330 295 295 305Q260 315 240 297ZM335 242Q310 235 330 215
  Q350 195 385 197Q420 200 425 217Q430 235 395 242Q360 250 335 242Z
  """

const lagoon = """
  M382 394Q375 385 387 373Q400 362 420 371Q440 380 432 391Q425 402 407 403Q390 404 382 394Z
  """

pub view Peninsula(projection: Projection) {
  (x, y) = projection.point(west_edge, north_edge)

  <rect class="sea" width="100%" height="100%"/>
  <g transform="translate({x} {y}) scale({projection.scale * 10.0})">
    <path class="shallows" d={coast}/>
    <path class="land" d={coast}/>
    <path class="hills" d={hills}/>
    <path class="sea" d={lagoon}/>
  </g>
}
