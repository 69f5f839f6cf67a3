.line-badge {
  display: inline-block;
  padding: 0.1em 0.55em;
  border-radius: 0.35em;
  color: white;
  font-weight: 600;
  overflow-wrap: anywhere;
  print-color-adjust: exact;
}

.strip { margin: 0; padding: 0; list-style: none }
.strip li { position: relative; margin: 0; padding: 0.2rem 0 0.2rem 1.6rem }
.strip span { color: var(--foreground) }

/* Each stop draws its own piece of the track, and then its dot. */
.strip li::before, .strip li::after { content: ""; position: absolute }
.strip li::before { inset: 0 auto 0 4px; width: 4px; background: currentColor }
.strip li:first-child::before { top: 50% }
.strip li:last-child::before { bottom: 50% }

.strip li::after {
  inset: calc(50% - 6px) auto auto 0;
  box-sizing: border-box;
  width: 12px;
  height: 12px;
  border: 3px solid;
  border-radius: 50%;
  background: var(--card);
}
