div {
  display: flex;
  flex-wrap: wrap;
  gap: 0.4rem 0.8rem;
  align-items: center;
  padding: 0.4rem 0.7rem;
  border-left: 6px solid var(--hungry);
  color: var(--ink);
}

p { flex: 1 1 16rem; max-width: max-content; }
