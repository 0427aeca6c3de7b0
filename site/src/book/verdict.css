.advice { padding: 0.45rem 0.6rem; border-radius: 5px; background: #f8e9c6; font-size: 0.88rem; line-height: 1.35; }

.hungry li { padding: 0.55rem 0; border-top: 1px dotted var(--rule); line-height: 1.35; }
.faces { --portrait: 2.6rem; display: flex; flex-wrap: wrap; margin-bottom: 0.2rem; }

.full-house { --portrait: 100%; display: grid; grid-template-columns: repeat(auto-fill, minmax(4.3rem, 1fr)); gap: 0.6rem; padding-block: 0.6rem; }

@media (prefers-reduced-motion: no-preference) {
  .full-house :global(svg) { animation: hop 0.45s ease-out 3; }
  .full-house :global(svg:nth-child(even)) { animation-delay: 0.22s; }
}

@keyframes hop { 50% { transform: translateY(-8px); } }
