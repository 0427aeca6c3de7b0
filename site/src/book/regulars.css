.profiles { display: grid; grid-template-columns: repeat(auto-fill, minmax(14.5rem, 1fr)); gap: 1.3rem 2.5rem; }
header { --portrait: 4.2rem; display: flex; gap: 0.7rem; align-items: center; margin-bottom: 0.4rem; }
h3 { font-size: 1.3rem; line-height: 1.1; }

dl { display: grid; grid-template-columns: 1fr auto; gap: 0; font-size: 0.88rem; }
dt, dd { margin: 0; padding: 0.1rem 0; border-top: 1px dotted var(--rule); }
dt { color: var(--faint-ink); font-weight: normal; }
dd { font: italic 1.05rem var(--font-heading); color: #2c3f73; text-align: right; }
.unseen { font: italic 1.05rem var(--font-heading); color: var(--faint-ink); }
