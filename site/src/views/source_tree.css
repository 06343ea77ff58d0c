/* A finger that rests on a row lifts it, and mustn't select its words. */
.source-tree { -webkit-user-select: none; user-select: none; -webkit-touch-callout: none }
.source-tree:has(.held), .source-tree:has(.held) :global(*) { cursor: grabbing }
.held { opacity: 0.45 }
.source-tree .takes-drop { outline: 2px solid var(--primary); outline-offset: -2px }

/* It's above the pointer, where a finger doesn't hide it, and stays in the window. */
.in-hand {
  position: fixed;
  left: var(--x);
  z-index: 10;
  width: max-content;
  max-width: min(16rem, 50vw);
  padding: 0.25rem 0.6rem;
  overflow: hidden;
  border: 1px solid var(--border);
  border-radius: var(--radius);
  background: var(--card);
  box-shadow: 0 2px 8px rgb(0 0 0 / 0.2);
  font-size: 0.85rem;
  text-overflow: ellipsis;
  white-space: nowrap;
  translate: min(0.75rem, 100vw - var(--x) - 100%) calc(-100% - 0.5rem);
  pointer-events: none;
}
