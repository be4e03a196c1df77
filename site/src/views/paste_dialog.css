.paste { width: min(44rem, 100vw - 1.5rem); max-width: none }
form { max-width: none }
textarea { min-height: 8rem; max-height: 28vh; font-family: ui-monospace, monospace }
.segmented { justify-self: start }
.open { margin-inline-end: auto }

.preview {
  max-height: 22vh;
  margin: 0;
  padding: 0.4rem 0.75rem;
  overflow: auto;
  border-radius: var(--radius);
  background: var(--muted);
  overflow-wrap: anywhere;
}

.preview li { display: grid; grid-template-columns: 4.5rem 1fr 1.4fr; gap: 0.5rem; margin: 0; padding-block: 0.15rem }
.preview .more { display: block }
