@import "stet/look";

@palette { color: #1f5a48; gray: warm }

:root {
  /* The napkin grows with the window, so on a large screen the words grow with it. */
  font-size: max(100%, min(2dvh, 1.2vw));

  --font-heading: "Iowan Old Style", "Palatino Linotype", Palatino, Georgia, "Liberation Serif", serif;
  --font-sans: var(--font-heading);
  --font-size: 1.0625rem;
  --radius: 6px;

  --table: #16382f;
  --linen: #f1e8d5;
  --paper: #fbf6ea;
  --ink: #33291d;
  --faded: #6c604c;
  --rule: #d9cdb2;
  --brass: #e2bf72;
  --chalk: #c5d6cc;
  --ridge: #b93a26;
  --valley: #1f62a8;
  --blank: #9a8d74;
  --good: #2b7549;
  --trouble: #a3195b;
}

/* The tablecloth is a damask check, with a lamp over it. */
body {
  min-height: 100dvh;
  background:
    radial-gradient(ellipse at 35% 40%, #ffffff14, transparent 55%, #00000059),
    repeating-linear-gradient(45deg, #ffffff05 0 28px, transparent 28px 56px),
    repeating-linear-gradient(-45deg, #ffffff05 0 28px, transparent 28px 56px),
    var(--table);
}

/* Ridges and valleys differ in their dashes too, for anyone who can't tell the colors apart. */
.thread { fill: none; stroke: var(--blank); stroke-width: 3; stroke-linecap: round }
.ridge > .thread { stroke: var(--ridge); stroke-width: 7 }
.valley > .thread { stroke: var(--valley); stroke-width: 7; stroke-dasharray: 10 14 }

[role="tablist"] { border: 0; box-shadow: none }
[role="tab"] { height: auto; padding-block: 0.3rem; color: var(--chalk) }
[role="tab"][aria-selected="true"] { color: var(--brass) }
[role="tabpanel"] { margin: 0; padding: 0 }

/* In their usual corner, toasts would cover the buttons. */
.toasts { --toasts-inset: 0.75rem 0.75rem auto auto }

/* A warning stays until it's dismissed, so it covers the title and not the tabs. */
.toasts:has([data-kind="warning"]) { --toasts-inset: 0.75rem auto auto 0.75rem }

@media (width < 36rem) {
  .toasts:has([data-kind="warning"]) { --toasts-inset: 0.25rem auto auto 0.75rem }
}
