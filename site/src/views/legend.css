.legend { --gap: 2px 10px; padding-top: 10px; border-top: 1px solid var(--border); }
