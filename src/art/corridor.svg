<g filter="url(#raised)"><use href="#backing"/>
  <g id="lockers">
    <g id="locker">
      <path d="M210 500h62v296h-62z" fill="#7d9fb4"/>
      <path d="M224 524h34v4h-34zM224 534h34v4h-34zM224 544h34v4h-34zM258 630h6v26h-6z" fill="#587a91"/>
    </g>
    <use href="#locker" x="66"/><use href="#locker" x="132"/>
  </g>
  <use href="#lockers" x="198"/><use href="#lockers" x="960"/>
  <path d="M660 430h160v364H660z" fill="#f3ead2"/><path d="M672 442h136v352H672z" fill="#b07c5c"/>
  <path d="M694 470h92v110h-92z" fill="#cfe4e4"/><circle cx="792" cy="636" r="7" fill="#f0cf73"/>
  <g font-size="15" text-anchor="middle" fill="#5d5068"><text x="740" y="520">HEAD</text><text x="740" y="540">TEACHER</text></g>
  <path d="M870 400h250v170H870z" fill="#8a6248"/><path d="M879 409h232v152H879z" fill="#cfa471"/>
  <path d="M892 424l58-3 3 72-58 3zM1040 430l58 4-4 58-58-4z" fill="#fbf5e3"/>
  <path d="M964 440h62v84h-62z" fill="#c4dcc6"/><path d="M904 508l48 3-2 40-48-3zM1044 504l52-3 2 46-52 3z" fill="#f1c9cd"/>
  <path d="M902 442l38-2M903 456l38-2M904 470l26-1M974 462h42M974 478h42M974 494h28M1050 452l36 2M1049 468l36 2" stroke="#9b90a3" stroke-width="3"/>
  <path d="M300 370l210-4 1 58-210 4z" fill="#fbf5e3"/>
  <text x="405" y="406" font-size="25" text-anchor="middle" fill="#c4574d" textLength="180" lengthAdjust="spacingAndGlyphs">NO RUNNING</text>
  <path d="M1200 390h110v44h-110z" fill="#5d9c7c"/><text x="1212" y="421" font-size="23" fill="#fbf5e3">EXIT</text>
  <path d="M1274 408h14v-8l14 12-14 12v-8h-14z" fill="#fbf5e3"/>
  <path d="M70 118h1270v-8h10v16H70z" fill="#7b6f70"/>
  <g id="lamp">
    <path d="M404 130h3v90h-3zM396 124h19v9h-19z" fill="#7b6f70"/><circle cx="405" cy="252" r="14" fill="#fff4c2"/>
    <path d="M358 252q8-38 47-38t47 38z" fill="#6f9487"/>
  </g>
  <use href="#lamp" x="380"/><use href="#lamp" x="760"/>
</g>
