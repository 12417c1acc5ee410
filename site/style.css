@import "stet/look";

/* Indigo dye on warm paper. The build works out the page's other colors from this one. */
@palette { color: #2b4a7e; gray: warm }

:root {
  --radius: 0.75rem;
  --font-heading: "Hiragino Mincho ProN", "Yu Mincho", Georgia, "Liberation Serif", serif;
}

.me { color: inherit; text-decoration: none; font-weight: 500 }

/* ## Signing in */
.doorstep {
  display: grid;
  grid-template-columns: repeat(auto-fit, minmax(min(20rem, 100%), 26rem));
  gap: 2rem 4rem;
  place-content: center;
  align-items: center;
  min-height: 100dvh;
  padding: 1.5rem;
}
.doorstep h1 { margin-bottom: 0.75rem; font-size: 2.5rem; line-height: 1.1 }
.sign-in { width: 100%; max-width: 24rem; margin-inline: auto }
.signed-out { visibility: hidden }
.sign-in-again { width: 26rem; border: 0; background: none; box-shadow: none }
.sign-in-again[open] { display: grid; gap: 1rem }
.sign-in-again > .row { order: -1 }
.sign-in-again::backdrop { background: var(--background) }
.link-text { padding: 0.75rem; overflow-wrap: anywhere; user-select: all }

/* ## Forms */
.surface-field { display: grid; grid-template-columns: 1fr auto; gap: 0.5rem; align-items: start }
