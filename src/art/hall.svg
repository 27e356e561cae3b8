<g filter="url(#raised)"><use href="#backing"/>
  <g id="hall-window">
    <path d="M450 540V330a75 75 0 0 1 150 0v210z" fill="#e9efe2"/>
    <path d="M460 530V330a65 65 0 0 1 130 0v200z" fill="#bfe0ea"/>
    <path d="M521 262h8v270h-8zM458 346h134v7H458zM458 436h134v7H458zM440 534h170v12H440z" fill="#e9efe2"/>
  </g>
  <use href="#hall-window" x="700"/>
  <circle cx="215" cy="300" r="42" fill="#5f7f86"/><circle cx="215" cy="300" r="35" fill="#f3f1e2"/>
  <path d="M215 274v26l17 10" fill="none" stroke="#5f7f86" stroke-width="4.5" stroke-linecap="round"/>
  <path d="M690 252l20-62M1060 252l-20-62" stroke="#f3f1e2" stroke-width="2"/>
  <path d="M660 250q215 18 430 0l-20 36 20 36q-215 18-430 0l20-36z" fill="#f3e3b5"/>
  <text x="875" y="311" font-size="44" text-anchor="middle" fill="#5f7f86" textLength="330" lengthAdjust="spacingAndGlyphs">SCIENCE FAIR</text>
</g>
<g filter="url(#raised)"><use href="#backing"/>
  <!-- The other entries. -->
  <path d="M700 690l-4-150 44 10h96l44-10-4 150z" fill="#e3cfa4"/><path d="M740 550h96v140h-96z" fill="#f0e0bb"/>
  <text x="788" y="574" font-size="15" text-anchor="middle" fill="#6d6280">PLANETS</text>
  <g fill="none" stroke="#a99a86" stroke-width="1.5"><circle cx="788" cy="632" r="25"/><circle cx="788" cy="632" r="41"/></g>
  <circle cx="788" cy="632" r="13" fill="#eab957"/><circle cx="810" cy="620" r="5" fill="#7ba5c9"/><circle cx="752" cy="651" r="7" fill="#cf8a72"/>
  <path d="M706 570l26 4v32l-26-3zM707 620l25 2v40h-24zM844 574l26-4v56l-26 2z" fill="#fbf5e3"/>
  <path d="M690 700h10v112h-10zM876 700h10v112h-10z" fill="#7c6352"/><path d="M676 690h224v44H676z" fill="#8d86b5"/>
  <path d="M1010 690l-4-130 40 10h92l40-10-4 130z" fill="#d9c0c4"/><path d="M1046 570h92v120h-92z" fill="#ead6d6"/>
  <g font-size="14" text-anchor="middle" fill="#6d6280"><text x="1092" y="593">DO BEANS</text><text x="1092" y="610">LIKE JAZZ?</text></g>
  <path d="M1070 668v-16M1114 668v-46" stroke="#6f9c68" stroke-width="3"/>
  <path d="M1070 654q-14 0-14-10 13-1 14 10zM1114 650q-16 0-16-12 15 0 16 12zM1114 636q16 0 16-12-15 0-16 12z" fill="#6f9c68"/>
  <path d="M1056 668h28l-4 22h-20zM1100 668h28l-4 22h-20z" fill="#c4805f"/>
  <path d="M1000 700h10v112h-10zM1176 700h10v112h-10z" fill="#7c6352"/><path d="M986 690h214v44H986z" fill="#c98f8b"/>
</g>
