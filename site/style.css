@import "stet/look";

@palette { color: #e3b54f; gray: warm }

:root {
  color-scheme: dark;
  --font-sans: "Iowan Old Style", "Palatino Linotype", Palatino, Georgia, "Liberation Serif", serif;
  --font-heading: var(--font-sans);
  --font-size: 1.0625rem;
  --night: #10201e;
  --panel: #19302c;
  --rule: #35544d;
  --paper: #f8f1e1;
  --faded: #b4c4b9;
  --ink: #221a1c;
  --soft-ink: #665848;
  --gold: #e3b54f;
  --claret: #9c2f36;
  --leaf: #2c6e4b;
}

/* These are the names by which Stet's look knows the same colors. */
:root {
  --background: var(--night);
  --foreground: var(--paper);
  --card: var(--panel);
  --popover: var(--panel);
  --muted-foreground: var(--faded);
  --border: var(--rule);
}

p, h1, h2, h3 { margin: 0 }

:where(button:not(.primary, .ghost, .plain), [aria-pressed="true"]) { background: #2b4842 }
:where(button:not(.primary, .plain):enabled:hover) { background: var(--rule) }
