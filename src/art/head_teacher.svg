<path d="M-20-6l24-8 30-30 14 10-34 38-34 10z" fill="#4b4660"/><path d="M30-46l10-18q8-4 9 4l1 28z" fill="#33283f"/>
<path d="M-14 4l40-8 36-8 3 16-38 10-40 8z" fill="#5a5573"/><path d="M59-12l2-20q8-5 10 3l2 33-11 1z" fill="#33283f"/>
<path d="M-40-62l-24-22-4-26 12-2 5 22 22 16zM-8-70l26-10 12-18 11 7-15 23-30 14z" fill="#5a5573"/>
<path d="M-34 16l-12-72q0-18 18-21l10-1q16 0 18 18l10 70z" fill="#5a5573"/>
<path d="M-34-76l18 34 4-36z" fill="#fffaea"/><path d="M-25-74l6-1q12 12 34 12l5 8-9 4q-26-4-36-23z" fill="#e8493c"/>
<g fill="#f0bd9c"><circle cx="-63" cy="-115" r="8"/><circle cx="38" cy="-99" r="8"/><circle cx="-26" cy="-97" r="22"/></g>
<path d="M-44-110q-14 2-10 18l8 2zM-11-114q13-1 12 15l-6 3z" fill="#d9d6dd"/>
<g fill="#fff" stroke="#33283f" stroke-width="2"><circle cx="-33" cy="-101" r="6.5"/><circle cx="-17" cy="-103" r="6.5"/></g>
<g fill="#33283f"><circle cx="-32" cy="-100" r="2"/><circle cx="-16" cy="-102" r="2"/><ellipse cx="-23" cy="-83" rx="4" ry="5"/></g>
<path d="M-37-87q10-10 13-5 4-6 14 1-8 4-14 1-6 5-13 3z" fill="#8f8a99"/>
<path d="M-42-130l28-8 3 12-28 8z" fill="#33283f"/><path d="M-62-127l28-16 38-2-28 15z" fill="#33283f"/>
<path d="M-29-137l27-1 5 15" fill="none" stroke="#f7a91c" stroke-width="2.5"/>
<path d="M32-124h20l-3 18H35z" fill="#fffaea"/><path d="M51-120q10 2-1 10" fill="none" stroke="#fffaea" stroke-width="2.5"/>
<path d="M38-128q2-10 12-10-2 8-12 10z" fill="#9a6238"/>
