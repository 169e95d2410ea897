<svg xmlns="http://www.w3.org/2000/svg" viewBox="0 0 800 400" preserveAspectRatio="xMidYMax slice">
<defs>
<g id="tree"><path d="M-5 60-3-80-30-100-58-98-30-103-44-120-3-88-2-140H2L3-92 40-128 22-104 58-104 20-100 3-82 5 60z"/><ellipse cx="-65" cy="-118" rx="10" ry="8"/><ellipse cx="-58" cy="-118" rx="9" ry="5"/><ellipse cx="-51" cy="-122" rx="9" ry="6"/><ellipse cx="-44" cy="-126" rx="12" ry="8"/><ellipse cx="-37" cy="-125" rx="9" ry="8"/><ellipse cx="-30" cy="-123" rx="13" ry="5"/><ellipse cx="-23" cy="-113" rx="13" ry="5"/><ellipse cx="-28" cy="-136" rx="12" ry="5"/><ellipse cx="-21" cy="-137" rx="9" ry="6"/><ellipse cx="-14" cy="-145" rx="10" ry="5"/><ellipse cx="-7" cy="-145" rx="13" ry="6"/><ellipse cx="0" cy="-149" rx="13" ry="6"/><ellipse cx="7" cy="-146" rx="13" ry="5"/><ellipse cx="14" cy="-143" rx="13" ry="6"/><ellipse cx="21" cy="-141" rx="13" ry="8"/><ellipse cx="28" cy="-134" rx="12" ry="8"/><ellipse cx="21" cy="-124" rx="10" ry="6"/><ellipse cx="28" cy="-124" rx="10" ry="5"/><ellipse cx="35" cy="-127" rx="13" ry="8"/><ellipse cx="42" cy="-125" rx="12" ry="7"/><ellipse cx="49" cy="-127" rx="9" ry="5"/><ellipse cx="56" cy="-126" rx="10" ry="7"/><ellipse cx="63" cy="-125" rx="12" ry="8"/><ellipse cx="-26" cy="-130" rx="9" ry="7"/><ellipse cx="-20" cy="-129" rx="11" ry="8"/><ellipse cx="-12" cy="-127" rx="12" ry="5"/><ellipse cx="-6" cy="-124" rx="11" ry="8"/><ellipse cx="48" cy="-101" rx="9" ry="5"/><ellipse cx="54" cy="-102" rx="11" ry="8"/><ellipse cx="62" cy="-106" rx="12" ry="7"/><ellipse cx="68" cy="-106" rx="12" ry="7"/><ellipse cx="-65" cy="-102" rx="9" ry="8"/><ellipse cx="-58" cy="-104" rx="11" ry="6"/><ellipse cx="-51" cy="-97" rx="12" ry="8"/></g>
<path id="frond" d="M0 0Q70-40 150-14Q70-37 0 3zM19 -9q1 -15 15 -20q-5 13 -15 20zM19 -9q-1 15 11 25q0 -15 -11 -25zM28 -13q1 -17 17 -23q-6 15 -17 23zM28 -13q-1 17 13 29q0 -17 -13 -29zM38 -17q1 -19 19 -26q-6 16 -19 26zM38 -17q-1 19 14 32q0 -19 -14 -32zM48 -19q1 -21 21 -27q-7 17 -21 27zM48 -19q-1 21 15 34q0 -21 -15 -34zM58 -21q1 -21 21 -28q-7 18 -21 28zM58 -21q-1 21 16 36q0 -21 -16 -36zM68 -23q1 -22 22 -29q-7 18 -22 29zM68 -23q-1 22 16 36q0 -22 -16 -36zM78 -24q1 -21 21 -28q-7 18 -21 28zM78 -24q-1 21 16 36q0 -21 -16 -36zM88 -24q1 -21 21 -27q-7 17 -21 27zM88 -24q-1 21 15 34q0 -21 -15 -34zM98 -24q1 -19 19 -26q-6 16 -19 26zM98 -24q-1 19 14 32q0 -19 -14 -32zM108 -23q1 -17 17 -23q-6 15 -17 23zM108 -23q-1 17 13 29q0 -17 -13 -29zM118 -22q1 -15 15 -20q-5 13 -15 20zM118 -22q-1 15 11 25q0 -15 -11 -25zM129 -20q1 -13 13 -17q-4 11 -13 17zM129 -20q-1 13 10 21q0 -13 -10 -21zM139 -17q1 -10 10 -13q-3 8 -10 13zM139 -17q-1 10 7 16q0 -10 -7 -16z"/>
<linearGradient id="mist" x2="0" y2="1"><stop stop-color="#fff" stop-opacity="0"/><stop offset=".6" stop-color="#fff" stop-opacity=".16"/></linearGradient>
</defs>
<g fill="#0b3b34" opacity=".35"><path d="M-20 400V247A12 10 0 0 1 1 245A8 7 0 0 1 15 244A9 7 0 0 1 30 248A13 12 0 0 1 52 243A7 5 0 0 1 64 240A10 7 0 0 1 82 243A7 5 0 0 1 93 237A9 8 0 0 1 109 237A6 6 0 0 1 120 241A10 10 0 0 1 138 236A12 12 0 0 1 158 238A9 8 0 0 1 174 237A9 7 0 0 1 190 236A13 11 0 0 1 212 236A10 7 0 0 1 229 240A9 9 0 0 1 245 241A6 4 0 0 1 255 239A10 10 0 0 1 272 239A9 6 0 0 1 287 237A13 11 0 0 1 309 232A6 6 0 0 1 320 234A9 8 0 0 1 335 229A7 7 0 0 1 347 225A10 11 0 0 1 365 225A8 7 0 0 1 378 217A12 10 0 0 1 398 220A8 6 0 0 1 412 216A9 8 0 0 1 428 216A11 11 0 0 1 447 213A7 6 0 0 1 459 218A7 6 0 0 1 471 219A13 12 0 0 1 493 219A7 6 0 0 1 504 220A11 11 0 0 1 524 223A13 9 0 0 1 546 223A9 7 0 0 1 561 228A13 11 0 0 1 583 225A12 10 0 0 1 604 231A12 8 0 0 1 624 228A11 8 0 0 1 642 231A9 8 0 0 1 657 224A12 12 0 0 1 678 227A11 8 0 0 1 697 225A13 9 0 0 1 719 230A9 8 0 0 1 734 232A10 8 0 0 1 751 237A6 6 0 0 1 762 231A11 11 0 0 1 782 236A11 8 0 0 1 801 246A7 7 0 0 1 812 241A7 6 0 0 1 824 248V400z"/><use href="#tree" transform="translate(300 236) scale(0.36 0.36)"/><use href="#tree" transform="translate(500 228) scale(-0.3 0.3)"/><use href="#tree" transform="translate(560 240) scale(0.4 0.4)"/></g>
<rect y="200" width="800" height="200" fill="url(#mist)"/>
<g fill="#0d382f" opacity=".78"><path d="M-20 400V272A12 10 0 0 1 1 276A9 8 0 0 1 16 277A16 15 0 0 1 43 273A18 18 0 0 1 74 268A10 9 0 0 1 91 276A17 15 0 0 1 120 272A10 7 0 0 1 137 268A10 7 0 0 1 153 266A14 12 0 0 1 178 264A18 13 0 0 1 210 254A9 6 0 0 1 225 257A8 8 0 0 1 239 252A12 12 0 0 1 260 259A10 8 0 0 1 278 260A17 15 0 0 1 308 261A14 14 0 0 1 332 273A19 19 0 0 1 365 268A13 11 0 0 1 388 273A12 11 0 0 1 408 274A11 8 0 0 1 426 270A17 17 0 0 1 456 276A12 10 0 0 1 477 269A14 13 0 0 1 500 268A18 14 0 0 1 532 276A11 10 0 0 1 551 282A13 11 0 0 1 573 276A9 7 0 0 1 589 278A13 13 0 0 1 612 281A14 11 0 0 1 636 291A9 9 0 0 1 652 283A18 13 0 0 1 684 283A19 14 0 0 1 716 286A18 17 0 0 1 746 281A19 16 0 0 1 779 274A14 12 0 0 1 804 268A11 11 0 0 1 823 264V400z"/><use href="#tree" transform="translate(640 270) scale(-0.85 0.85)"/><use href="#tree" transform="translate(225 280) scale(0.55 0.55)"/></g>
<rect y="260" width="800" height="140" fill="url(#mist)" opacity=".5"/>
<g fill="#08211b"><path d="M-20 400V305A26 20 0 0 1 25 295A13 10 0 0 1 47 305A15 12 0 0 1 73 298A12 12 0 0 1 92 305A26 24 0 0 1 138 304A23 23 0 0 1 177 324A16 12 0 0 1 204 325A22 19 0 0 1 241 313A19 17 0 0 1 273 313A24 25 0 0 1 316 308A12 10 0 0 1 336 323A20 15 0 0 1 370 315A22 20 0 0 1 408 321A20 20 0 0 1 443 328A16 13 0 0 1 471 316A15 15 0 0 1 496 323A14 14 0 0 1 519 326A25 17 0 0 1 562 315A26 22 0 0 1 607 300A22 18 0 0 1 645 305A27 24 0 0 1 692 308A12 9 0 0 1 713 302A11 9 0 0 1 732 304A27 22 0 0 1 779 301A26 20 0 0 1 824 302V400z"/><use href="#tree" transform="translate(125 300) scale(1.3 1.3)"/><use href="#frond" transform="translate(740 330) rotate(62) scale(-0.9 0.9)"/><use href="#frond" transform="translate(745 330) rotate(25) scale(-1 1)"/><use href="#frond" transform="translate(745 330) rotate(-70) scale(0.8 0.8)"/><use href="#frond" transform="translate(30 330) rotate(-50) scale(0.7 0.7)"/></g>
</svg>
