.save-notice {
  padding: 0.5rem 1.1rem;
  border-bottom: 1px solid var(--rule);
  font-size: 0.95rem;
  line-height: 1.3;
  color: var(--madder);
  background: #f6e0c8;
}
