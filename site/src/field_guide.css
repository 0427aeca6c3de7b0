.nameplate { --portrait: 6rem; display: flex; gap: 0.9rem; align-items: center; }
.nameplate p { line-height: 1.3; }
.character { font: italic 1.1rem/1.35 var(--font-heading); }
h3 small { font-weight: normal; }

.handling li { display: grid; grid-template-columns: auto 6rem 1fr 4.8rem; gap: 0.4rem; align-items: center; padding: 0.15rem 0; border-bottom: 1px dotted var(--rule); }
.handling .meter { --meter: var(--fed); }
.handling b { grid-column: 4; text-align: right; font-weight: 600; }
.handling .muted b { font-weight: normal; }
