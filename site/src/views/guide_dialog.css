.guide { width: min(48rem, 100% - 1.5rem); max-width: none; }

article { display: block; padding: 0 clamp(0px, 2vw, 24px) 16px; font-family: var(--font-heading); font-size: 1.2rem; line-height: 1.5; }
h2 { margin: 0.5rem 0 0; font-size: 2.2rem; }
hgroup p { margin: 0; font-size: inherit; font-style: italic; }
h3 { margin: 1.5rem 0 0.5rem; padding-bottom: 4px; border-bottom: 1px solid var(--border); font-size: 1.35rem; }
p { margin: 0 0 0.6rem; }

.timed { display: grid; grid-template-columns: 3.4rem 1fr; align-items: baseline; }
b { color: var(--primary-text); font-family: var(--font-sans); font-size: 0.95rem; }

@media print {
  .actions { display: none; }
}
