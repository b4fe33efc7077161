.help { width: min(36rem, 100vw - 24px); background: var(--panel); color: var(--cream); font-size: .95rem }
h2 { margin: 0; font-size: 1.5rem; font-weight: 500; outline: none }
p { margin: 12px 0; color: inherit }
.kinds { display: block; margin: 12px 0; padding-inline-start: 14px; border-inline-start: 3px solid var(--brass) }
dt, dd { display: inline; margin: 0; font-size: inherit }
dt { color: var(--brass); font-weight: 600 }
dt::after { content: " " }
dd::after { content: ""; display: block; height: 6px }
button { margin-top: 14px }
