@import "stet/look";

/* The colors are beech forest, with a track marker's orange for whatever needs attention. */
@palette { color: #23684a; gray: warm }

:root {
  --font-heading: Charter, "Bitstream Charter", "Iowan Old Style", Cambria, Georgia, serif;
  --font-size: 1rem;
  --marker: #f26a1b;
}

.brand { display: inline-flex; align-items: center; gap: .5rem; color: inherit; text-decoration: none }
.brand { font: 700 1.25rem var(--font-heading) }
.phone { white-space: nowrap; font-variant-numeric: tabular-nums }
.person { display: inline-flex; align-items: center; gap: .5rem; color: inherit; text-decoration: none }

/* Signing in */
.welcome {
  display: grid;
  grid-template-columns: repeat(auto-fit, minmax(min(20rem, 100%), 26rem));
  place-content: center;
  align-items: center;
  gap: 2rem 5rem;
  min-height: 100dvh;
  padding: 2rem 1.25rem 10rem;
  background: url(/ranges.svg) bottom / max(100%, 50rem) auto no-repeat;
}
.welcome h1 { font-size: clamp(2rem, 4vw, 3rem); line-height: 1.1 }
.welcome h1 + p { font-size: 1.125rem; color: var(--muted-foreground) }
.signed-out { visibility: hidden }
.sign-in-again { width: 26rem; border: 0; background: none; box-shadow: none }
.sign-in-again[open] { display: grid; gap: 1rem }
.sign-in-again > .row { order: -1 }
.sign-in-again::backdrop { background: var(--background) }
