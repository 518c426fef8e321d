@import "stet/look";

@palette { color: #1f5f66; gray: warm }

:root {
  --font-heading: "Iowan Old Style", Charter, "Palatino Linotype", Georgia, "Liberation Serif", serif;
  --font-size: 15px;
  --desk: light-dark(#f7f3ea, #161513);
  --paper: light-dark(#fffefb, #23211e);
  --primary-text: light-dark(#1f5f66, #8ccbd2);
  --secondary: light-dark(#eee7d8, #312e29);
  --accent: light-dark(#f0e8d7, #332f2a);
  --paper-shadow: 0 1px 2px #3b2f1418, 0 8px 24px -10px #3b2f1433;

  /* These mean the same on every screen. */
  --estimate: light-dark(#1f6b73, #6cc3cc);
  --example: light-dark(#96690a, #e3b54f);
  --dispute: light-dark(#bb3a2a, #f58f7f);
}

body, .shell { background: var(--desk) }
h1, h2, h3 { margin: 0; font-family: var(--font-heading) }
h1 { font-size: 2rem; letter-spacing: -0.01em }
h2 { font-size: 1.35rem }
h3 { font-size: 1.1rem }
section > h2 { margin-bottom: 0.75rem }
main.flow { max-width: 76rem }
.alert { max-width: none }
.brand { font-family: var(--font-heading); font-size: 1.15rem; line-height: 1 }

.panel {
  padding: clamp(1rem, 2.5vw, 1.5rem);
  border: 1px solid var(--border);
  border-radius: 0.6rem;
  background: var(--paper);
  box-shadow: var(--paper-shadow);
}

.panel.with-table { --row-background: var(--paper); margin-inline: 0; padding: 0 1rem 0.25rem }
.with-table th { background: var(--paper) }

.badge.example { color: var(--warning); background: var(--warning-soft) }
