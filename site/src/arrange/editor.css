header { display: flex; gap: 0.3rem; align-items: center; }
h2 { margin-right: auto; }
h3 small, .spare { font-weight: normal; }

.picker { display: grid; grid-template-columns: repeat(3, 1fr); gap: 0.35rem; }

.picker button {
  display: flex;
  flex-direction: column;
  gap: 0.1rem;
  align-items: center;
  padding: 0.35rem 0.1rem;
  border: 1px solid var(--rule);
  border-radius: 6px;
  font-size: 0.85rem;
  line-height: 1.15;
  text-align: center;
}

.picker button:hover { background: #f5eddb; }
.picker button[aria-pressed="true"] { border-color: var(--fed); background: #e8f0df; box-shadow: 0 0 0 1px var(--fed); }

.customers { --portrait: 2.3rem; display: grid; grid-template-columns: repeat(3, 1fr); gap: 0.3rem; margin-top: 0.3rem; }
.customers li { display: flex; gap: 0.3rem; align-items: center; font-size: 0.85rem; line-height: 1.1; }
.customers small { display: block; }
.refill { font-size: 0.85rem; }

@media (max-width: 40rem) {
  .add { order: 1; flex: 1; }
}
