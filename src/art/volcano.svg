<g filter="url(#raised)"><use href="#backing"/>
  <!-- The young scientist, who has one more spoonful. -->
  <path d="M58 700l4-104q2-22 24-24h22q20 2 22 24l4 104z" fill="#fffaea"/>
  <path d="M86 572l11 34 11-34z" fill="#16a096"/>
  <circle cx="62" cy="506" r="17" fill="#3a2730"/><circle cx="130" cy="504" r="17" fill="#3a2730"/>
  <circle cx="97" cy="538" r="35" fill="#b9774e"/>
  <path d="M61 536q-2-38 36-38t36 38q-14-20-36-20t-36 20z" fill="#3a2730"/>
  <path d="M62 531h70v8H62z" fill="#e8493c"/>
  <g fill="#d8f3f4" stroke="#e8493c" stroke-width="3.5"><circle cx="88" cy="536" r="11"/><circle cx="114" cy="535" r="11"/></g>
  <g fill="#33283f"><circle cx="92" cy="535" r="3.4"/><circle cx="118" cy="534" r="3.4"/><path d="M90 554h24q-2 12-12 12t-12-12z"/></g>
  <path d="M116 584l28-38 4-56 18 1-2 63-32 52z" fill="#fffaea"/>
  <path d="M142 474l52 8q10-8 32-1-6 17-22 14-8-1-11-7l-52-8z" fill="#9aa6b8"/>
  <path d="M198 480q12-15 26 0z" fill="#fff"/>
  <circle cx="157" cy="483" r="11" fill="#b9774e"/>
  <g fill="#fff"><circle cx="226" cy="497" r="2.4"/><circle cx="221" cy="506" r="2"/><circle cx="228" cy="514" r="2.6"/></g>
</g>
<g filter="url(#raised)"><use href="#backing"/>
  <path d="M52 700h15l-3 162H55zM340 700h15l-3 162h-9z" fill="#6d4732"/>
  <path d="M104 696l52-82 32-68h54l34 68 56 82z" fill="#a9713f"/>
  <path d="M104 696l52-82 32-68h14l-24 76-22 74z" fill="#c58f56"/>
  <path d="M194 560l-14 60-12 76M207 560l-6 66-5 70M221 560l4 66 3 70M234 570l16 60 12 66" fill="none" stroke="#875630" stroke-width="2.5"/>
  <path d="M188 546h54l16 34q-8 16-14-2-6 30-15 4-8 22-14-2-8 26-16 0-12 14-22-8z" fill="#cf3d32"/>
  <path d="M140 640l44-10 3 13-44 10zM196 664l40 6-2 12-40-6z" fill="#f1dea6" opacity=".9"/>
</g>
<g filter="url(#raised)"><use href="#backing"/>
  <path d="M32 694h346v72l-21 12-22-12-21 12-22-12-22 12-21-12-22 12-22-12-21 12-22-12-22 12-21-12-22 12-22-12-21 12-22-12z" fill="#34457f"/>
  <path d="M28 692h352v9H28z" fill="#4a5fa5"/>
  <path d="M40 692v-52l40-2v54z" fill="#f7a91c"/><circle cx="60" cy="666" r="16" fill="#fffaea"/>
  <text x="60" y="670" font-size="10" text-anchor="middle" fill="#cf3d32">SODA</text>
  <path d="M86 692v-40l8-12v-14h9v14l8 12v40z" fill="#b8dcc0"/><path d="M93 620h11v7H93zM86 662h25v16H86z" fill="#cf3d32"/>
</g>
<g filter="url(#raised)" transform="rotate(-3 160 735)"><use href="#backing"/>
  <path d="M76 712h176v42H76z" fill="#fffaea"/>
  <text x="164" y="741" font-size="22" text-anchor="middle" fill="#cf3d32" textLength="152" lengthAdjust="spacingAndGlyphs">MY VOLCANO</text>
</g>
