@import "stet/look";

/* Indigo dye on warm paper. The build works out the page's other colors from this one. */
@palette { color: #2b4a7e; gray: warm }

:root {
  --radius: 0.75rem;
  --font-heading: "Hiragino Mincho ProN", "Yu Mincho", Georgia, "Liberation Serif", serif;
  --vermilion: light-dark(#c23a1e, #ff8a6b);
  --ready: light-dark(#2b4a7e, #8fb2ee);
  --held: light-dark(#d9a02b, #e8b94f);
  --done: light-dark(#4c8a55, #6fba7b);
  --waiting: light-dark(#d9d3c9, #4a453f);
}

.me { color: inherit; text-decoration: none; font-weight: 500 }

.with-aside { display: grid; grid-template-columns: minmax(0, 1fr); gap: 2rem; align-items: start }
@media (min-width: 56rem) {
  .with-aside { grid-template-columns: minmax(0, 1fr) 21rem }
}

/* ## Signing in */
.doorstep {
  display: grid;
  grid-template-columns: repeat(auto-fit, minmax(min(20rem, 100%), 26rem));
  gap: 2rem 4rem;
  place-content: center;
  align-items: center;
  min-height: 100dvh;
  padding: 1.5rem;
}
.doorstep h1 { margin-bottom: 0.75rem; font-size: 2.5rem; line-height: 1.1 }
.sign-in { width: 100%; max-width: 24rem; margin-inline: auto }
.signed-out { visibility: hidden }
.sign-in-again { width: 26rem; border: 0; background: none; box-shadow: none }
.sign-in-again[open] { display: grid; gap: 1rem }
.sign-in-again > .row { order: -1 }
.sign-in-again::backdrop { background: var(--background) }
.link-text { padding: 0.75rem; overflow-wrap: anywhere; user-select: all }

/* ## Forms */
.field { display: grid; gap: 0.375rem }
.field-pair { display: grid; grid-template-columns: repeat(auto-fill, minmax(13rem, 1fr)); gap: 1rem; align-items: start }
.surface-field { display: grid; grid-template-columns: 1fr auto; gap: 0.5rem; align-items: start }

/* ## Jobs */
.is-ready { --status: var(--ready) }
.is-waiting { --status: var(--waiting) }
.is-held { --status: var(--held) }
.is-done { --status: var(--done) }
.job-status { display: inline-flex; gap: 0.4em; align-items: center; white-space: nowrap }
.job-status::before { content: ""; width: 0.7em; height: 0.7em; border-radius: 0.2em; background: var(--status) }
.badges { --gap: 0.375rem }
.badges:empty { display: none }
.note { overflow-wrap: anywhere; white-space: pre-line }
.fact, .waits li { display: flex; gap: 0.5rem; align-items: start; color: var(--muted-foreground) }
.fact svg, .waits svg { flex: none; width: 1.1em; height: 1lh }
.waits { display: grid; gap: 0.125rem; margin: 0; padding: 0; font-size: 0.9em }

.ticket {
  display: grid;
  gap: 0.75rem;
  padding: clamp(1.25rem, 4vw, 2.25rem);
  border-top: 0.375rem solid var(--ready);
  font-size: 1.05rem;
}
.ticket.in-hand { border-top-color: var(--held) }
.ticket h1 { font-size: clamp(1.75rem, 5vw, 2.5rem); line-height: 1.15; overflow-wrap: anywhere }
.ticket .eyebrow { color: var(--vermilion); font-size: 0.8rem; font-weight: 700; letter-spacing: 0.12em; text-transform: uppercase }
.ticket .where { color: inherit; font-weight: 600 }
.ticket footer { display: flex; flex-wrap: wrap; gap: 0.75rem; margin-top: 0.75rem }
.ticket footer > * { min-height: 3.25rem; padding-inline: 1.5rem; font-size: 1.05rem }
.ticket footer .primary { flex: 1 }
.ticket.rest { justify-items: center; border-top-color: var(--waiting); text-align: center }

.jobs { display: grid; gap: 0.75rem; margin: 0; padding: 0; list-style: none }
.jobs.in-columns { grid-template-columns: repeat(auto-fill, minmax(min(24rem, 100%), 1fr)) }
.job { display: flex; gap: 0.75rem; align-items: start; padding: 1rem; border-inline-start: 0.375rem solid var(--status) }
.job > .stack { --gap: 0.375rem; flex: 1; min-width: 0 }
.job h3 { overflow-wrap: anywhere }
.job.is-done h3 { color: var(--muted-foreground) }
.job .about { --gap: 0.25rem 0.75rem; color: var(--muted-foreground); font-size: 0.9em }

/* ## The house */
.house { --timber: light-dark(#6b5442, #54463a) }
.roof {
  height: clamp(2.5rem, 8vw, 5rem);
  background: repeating-linear-gradient(90deg, #35415a 0 1.25rem, #2a3449 1.25rem 1.5rem);
  border-bottom: 0.5rem solid #222a3b;
  clip-path: polygon(10% 0, 90% 0, 100% 100%, 0 100%);
}
.house ul {
  display: flex;
  flex-wrap: wrap;
  gap: 0.375rem;
  margin: 0 3%;
  padding: 0.375rem 0.375rem 0.875rem;
  background: var(--timber);
  list-style: none;
}
.house li { display: grid; flex: 1 1 clamp(8rem, 40%, 13rem); min-width: 0 }
.room {
  position: relative;
  display: flex;
  flex-direction: column;
  gap: 0.125rem;
  min-width: 0;
  min-height: 10.5rem;
  padding: 1rem;
  background: var(--card);
  color: inherit;
  text-decoration: none;
}
.room:hover { background: var(--muted) }
.room > svg { width: 2rem; height: 2rem; margin-bottom: 0.5rem; color: var(--ready); stroke-width: 1.5 }
.room h2 { overflow-wrap: anywhere }
.room small { margin-bottom: 0.75rem; color: var(--muted-foreground) }
.room.finished { background: light-dark(#fff3d6, #3a3220) }
.marks { display: flex; gap: 2px; height: 0.5rem; margin-top: auto }
.marks span { flex: 1; border-radius: 2px; background: var(--status) }
.legend { justify-content: center; --gap: 0.5rem 1.25rem }

/* A finished room gets a red seal, like one from a hanko. */
.hanko {
  position: absolute;
  inset: 0.75rem 0.75rem auto auto;
  display: grid;
  place-items: center;
  width: 3.25rem;
  height: 3.25rem;
  border: 0.3rem double;
  border-radius: 50%;
  color: var(--vermilion);
  rotate: -12deg;
}
.hanko svg { width: 1.5rem; height: 1.5rem }
