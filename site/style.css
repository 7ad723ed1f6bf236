@import "stet/look";

@palette { color: #256b4f; gray: warm }

:root {
  --font-heading: "Iowan Old Style", Charter, Georgia, "Liberation Serif", serif;
  --paper: light-dark(#f4f0e6, #141210);
  --land: light-dark(#f1f0dc, #222b22);
  --night: #12241d;
  --eyeshine: #f3c95c;
  --gutter: max(1rem, (100vw - 76rem) / 2);
}

html, body { background: var(--paper); overflow-wrap: anywhere }
h1, h2, h3 { margin: 0; font-family: var(--font-heading); font-weight: 700; letter-spacing: 0 }
h2 { font-size: 1.5rem }
hgroup p { margin: 0.15rem 0 0; color: var(--muted-foreground) }

/* These colors mean the same wherever they appear. */
.same { --verdict: light-dark(#1f6b4c, #74d0a4); --verdict-fill: #256b4f }
.different { --verdict: light-dark(#a8402a, #f39a84); --verdict-fill: #a8452e }
.left { --side: light-dark(#1f62a8, #82b8f2) }
.right { --side: light-dark(#93408f, #e3a0df) }

/* These tell one cat from another. */
[data-color="0"] { --range: #2f7fc1 }
[data-color="1"] { --range: #e08a1e }
[data-color="2"] { --range: #2f9e6e }
[data-color="3"] { --range: #d1495b }
[data-color="4"] { --range: #8a63c9 }
[data-color="5"] { --range: #1aa3ad }
[data-color="6"] { --range: #b5892b }
[data-color="7"] { --range: #d667b0 }
[data-color="8"] { --range: #6f8f24 }
[data-color="9"] { --range: #5465d6 }
[data-color="10"] { --range: #a8613a }
[data-color="11"] { --range: #6b7f8c }
[data-color="12"] { --range: #e4572e }
[data-color="13"] { --range: #58b7e6 }
[data-color="14"] { --range: #a23b72 }
[data-color="15"] { --range: #c4b81c }

.masthead {
  display: grid;
  gap: 0.75rem;
  padding: 1rem var(--gutter);
  background: radial-gradient(60rem 16rem at 15% 100%, #1f3d30, transparent), var(--night);
  color: #f1eee2;
}

.masthead h1 { font-size: 1.5rem }
.masthead .top { display: flex; flex-wrap: wrap; justify-content: space-between; gap: 0.5rem 1rem }
.masthead .tools { display: flex; align-items: start; gap: 0.25rem }

main { display: grid; grid-template-columns: 100%; gap: 0.75rem; padding: 0.5rem var(--gutter) 3rem }

.screen-bar { border: 0; box-shadow: none }
.screen-bar [role="tab"] { font-size: 1rem }
main [role="tabpanel"] { margin: 0; padding: 0 }

.panel {
  display: grid;
  grid-template-columns: 100%;
  align-content: start;
  gap: 0.9rem;
  padding: 1.1rem 1.25rem;
  border: 1px solid var(--border);
  border-radius: 0.85rem;
  background: var(--card);
}

.panel > p { margin: 0 }
.panel > header { display: flex; flex-wrap: wrap; justify-content: space-between; align-items: start; gap: 0.5rem 1rem }
.panel > header > hgroup { flex: 1 1 20rem }

.with-sidebar {
  display: grid;
  grid-template-columns: minmax(0, 1fr) 27rem;
  align-items: start;
  gap: 1rem;
}

.with-sidebar > aside { display: grid; grid-template-columns: 100%; gap: 1rem }
.with-sidebar > aside h2 { font-size: 1.2rem }
.with-sidebar > aside hgroup p { font-size: 0.875rem }

@media (max-width: 62rem) {
  .with-sidebar { grid-template-columns: 100% }
}

@media (max-width: 40rem) {
  .panel { padding: 0.9rem }
  .masthead { gap: 0.25rem; padding-block: 0.75rem }
  .screen-bar { justify-content: space-between; gap: 0 }
  .screen-bar [role="tab"] { font-size: 0.875rem }
  h2 { font-size: 1.3rem }
}

/* A phone has no room for six tabs in a row. */
@media (max-width: 30rem) {
  .screen-bar { display: grid; grid-template-columns: repeat(3, 1fr); height: auto }
  .screen-bar [role="tab"] { justify-content: center }
}

/* A patch of flax in a camera's flash, for a sketch to sit in. */
.flashlit {
  background:
    url(/flax.svg) center bottom / cover,
    radial-gradient(ellipse at 50% 55%, #8b9c8a, #4c6152 45%, #1b2b22 95%);
}
