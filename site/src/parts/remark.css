.remark { display: flex; align-items: flex-start; gap: 0.5rem }

svg { flex: none; width: 3rem; border-radius: 50%; background: #e5d8f5 }

p {
  padding: 0.45rem 0.75rem;
  border-radius: 3px 14px 14px;
  background: #f1eafa;
  color: var(--blue-ink);
  font-size: 0.95rem;
  font-style: italic;
  line-height: 1.3;
}
