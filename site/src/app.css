main { max-width: 1360px; margin: 0 auto; padding: 12px 20px 24px; background: none; color: inherit }
h1 { font-size: 1.7rem; font-weight: 500; margin: 0 }
.tower { background: var(--panel); border: 1px solid var(--rule); border-radius: 14px; overflow: hidden }
