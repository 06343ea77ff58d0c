.source-link {
  display: inline;
  flex-shrink: 1;
  font: inherit;
  color: inherit;
  text-align: start;
  text-decoration: underline color-mix(in srgb, var(--single) 55%, transparent);
  text-underline-offset: 0.15em;
  white-space: normal;
  overflow-wrap: anywhere;
}

.doubted { text-decoration-line: line-through; text-decoration-color: currentColor }
