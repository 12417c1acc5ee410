@import "stet/look";

/* Indigo dye on warm paper. The build works out the page's other colors from this one. */
@palette { color: #2b4a7e; gray: warm }

:root {
  --radius: 0.625rem;
  --font-size: 0.9375rem;
  --font-heading: "Hiragino Mincho ProN", "Yu Mincho", Georgia, "Liberation Serif", serif;
  --vermilion: light-dark(#c23a1e, #ff8a6b);
  --keep-out: #b3261e;
  --ready: light-dark(#2b4a7e, #8fb2ee);
  --held: light-dark(#d9a02b, #e8b94f);
  --done: light-dark(#4c8a55, #6fba7b);
  --waiting: light-dark(#d9d3c9, #4a453f);
}

/* Any text may be one long word, such as a web address. So it breaks wherever it has to, and
   nothing that holds it keeps to one line. Plan's table scrolls instead. */
body { overflow-wrap: anywhere }
table { overflow-wrap: normal }
.me, .badge, .list > li > div > *, [role="option"] { white-space: normal }
.badge, [role="listbox"] { max-width: 100% }
.badge, [role="option"] { height: auto }

/* A name that has no room beside the rest gets a row of its own. */
.shell > header { flex-wrap: wrap; height: auto; min-height: 3.25rem; padding-block: 0.375rem; row-gap: 0.25rem }
.brand { flex: 100 1 8rem; max-width: max-content }
.me { flex: 0 1 auto; flex-wrap: nowrap; min-width: 0; color: inherit; text-decoration: none; font-weight: 500 }

.with-aside { display: grid; grid-template-columns: minmax(0, 1fr); gap: 2rem; align-items: start }
@media (min-width: 56rem) {
  .with-aside { grid-template-columns: minmax(0, 1fr) 21rem }
}

/* ## Signing in */
.doorstep {
  display: grid;
  grid-template-columns: repeat(auto-fit, minmax(min(20rem, 100%), 26rem));
  gap: 2rem 4rem;
  place-content: center;
  align-items: center;
  min-height: 100dvh;
  padding: 1.5rem;
}
.doorstep h1 { font-size: clamp(1.75rem, 6vw, 2.25rem); line-height: 1.1 }
.sign-in { width: 100%; max-width: 24rem; margin-inline: auto }
.signed-out { visibility: hidden }
.sign-in-again { width: 26rem; border: 0; background: none; box-shadow: none }
.sign-in-again[open] { display: grid; gap: 1rem }
.sign-in-again > .row { order: -1 }
.sign-in-again::backdrop { background: var(--background) }
.link-text { padding: 0.75rem; user-select: all }

/* ## Forms */
.form-page { width: 100%; max-width: 38rem; margin-inline: auto; padding-inline: 1rem }
.form-page form { max-width: none }
.field { display: grid; gap: 0.375rem }
.field-pair { display: grid; grid-template-columns: repeat(auto-fill, minmax(13rem, 1fr)); gap: 1rem; align-items: start }
.surface-field { display: grid; grid-template-columns: 1fr auto; gap: 0.5rem; align-items: start }
.surface-field input { width: 100% }
.empty .row { margin-top: 0.75rem }

/* ## Jobs */
.is-ready { --status: var(--ready) }
.is-waiting { --status: var(--waiting) }
.is-held { --status: var(--held) }
.is-done { --status: var(--done) }
.job-status { display: inline-flex; gap: 0.4em; align-items: center; white-space: nowrap }
.job-status::before { content: ""; width: 0.7em; height: 0.7em; border-radius: 0.2em; background: var(--status) }
.badge.for-adults { background: light-dark(#efe4f7, #3b2a4a); color: light-dark(#63318c, #dcbcf5) }
.badges { --gap: 0.375rem }
.badges:empty { display: none }
.note { white-space: pre-line }
.fact, .waits li { display: flex; gap: 0.5rem; align-items: start; color: var(--muted-foreground) }
.fact svg, .waits svg { flex: none; width: 1.1em; height: 1lh }
:is(.job, .other-offers) .closes { margin: 0; font-size: 0.9em }
.waits { display: grid; gap: 0.125rem; margin: 0; padding: 0; font-size: 0.9em }

.jobs { display: grid; gap: 0.75rem; margin: 0; padding: 0; list-style: none }
.jobs.in-columns { grid-template-columns: repeat(auto-fill, minmax(min(26rem, 100%), 1fr)) }
.job { display: flex; gap: 0.75rem; align-items: start; padding: 1rem }
.job > .stack { --gap: 0.375rem; flex: 1; min-width: 0 }
.job .about { --gap: 0 0.75rem; color: var(--muted-foreground); font-size: 0.9em }
.job .about > :first-child { font-weight: 600 }
.job-mark {
  display: grid;
  flex: none;
  place-items: center;
  width: 2rem;
  height: 2rem;
  border-radius: 50%;
  background: var(--status);
  color: var(--card);
}
.is-waiting > .job-mark { color: var(--foreground) }

/* ## My job */
.ticket { --cloth: #2b4a7e; padding: 0; overflow: hidden; font-size: 1.05rem }
.ticket.in-hand { --cloth: #a3431f }
.ticket > * { margin: 0; padding: clamp(1.25rem, 4vw, 2rem) }
.ticket > .stack { --gap: 0.625rem }

/* The pattern is shippo, the overlapping circles of a cleaning cloth. */
.ticket > header {
  --ring: transparent 1.4rem, #ffffff14 1.45rem 1.55rem, transparent 1.6rem;
  display: flex;
  flex-wrap: nowrap;
  gap: 1rem;
  justify-content: space-between;
  align-items: center;
  background:
    radial-gradient(circle, var(--ring)) 0 0 / 3rem 3rem,
    radial-gradient(circle, var(--ring)) 1.5rem 1.5rem / 3rem 3rem,
    var(--cloth);
  color: #fff;
}
.ticket > header > svg { flex: none; width: clamp(2.5rem, 9vw, 5rem); height: auto; stroke-width: 1.1 }
.ticket hgroup { display: grid; gap: 0.5rem; min-width: 0 }
.ticket hgroup > * { margin: 0; color: inherit }
.ticket h1 { font-size: clamp(1.75rem, 5vw, 2.5rem); line-height: 1.1 }
.ticket .eyebrow { color: #ffe3b3; font-size: 0.8rem; font-weight: 700; letter-spacing: 0.12em; text-transform: uppercase }
.ticket footer { display: flex; flex-wrap: wrap; gap: 0.75rem }
.ticket :is(p, .alert, .badges:not(:empty)) + footer { margin-top: 0.5rem }
.ticket footer > * { min-height: 3.25rem; padding-inline: 1.25rem; font-size: 1.05rem }
.ticket footer .primary { flex: 1 }

.rest { align-items: center; padding: 3rem 1.5rem; text-align: center }
.rest > svg { width: 3rem; height: 3rem; color: var(--ready); stroke-width: 1.25 }
.other-offers > li { gap: 0.75rem }
.other-offers > li > svg { width: 1.5rem; height: 1.5rem; color: var(--ready); stroke-width: 1.5 }
.helpers > li, .relatives > li { gap: 0.75rem; align-items: center }
.relatives > li { justify-content: end }
.relatives > li > div { min-width: 4rem }
.helpers:empty { display: none }

/* ## A room */
.surfaces > li { flex-wrap: wrap }
.surfaces > li > :first-child { flex: 1 1 9rem }
.surfaces > li > .drying-buttons { --gap: 0.5rem; display: flex; flex: none; max-width: 100% }

/* ## The house */
.house { --timber: light-dark(#6b5442, #54463a) }
.roof {
  height: clamp(2.5rem, 8vw, 5rem);
  background: repeating-linear-gradient(90deg, #35415a 0 1.25rem, #2a3449 1.25rem 1.5rem);
  border-bottom: 0.5rem solid #222a3b;
  clip-path: polygon(10% 0, 90% 0, 100% 100%, 0 100%);
}
.house ul {
  display: flex;
  flex-wrap: wrap;
  gap: 0.375rem;
  margin: 0 3%;
  padding: 0.375rem 0.375rem 0.875rem;
  background: var(--timber);
  list-style: none;
}
.house li { display: grid; flex: 1 1 clamp(8rem, 40%, 13rem); min-width: 0 }
.room {
  position: relative;
  display: flex;
  flex-direction: column;
  gap: 0.125rem;
  min-width: 0;
  min-height: 9.5rem;
  padding: 1rem;
  background: var(--card);
  color: inherit;
  text-decoration: none;
}
.room:hover { background: var(--muted) }
.room > svg { width: 2rem; height: 2rem; margin-bottom: 0.5rem; color: var(--ready); stroke-width: 1.5 }
.room h2 { margin: 0 }
.room small { margin-bottom: 0.75rem; color: var(--muted-foreground) }
.room.finished { background: light-dark(#fff3d6, #3a3220) }
.room.closed { outline: 0.25rem solid var(--keep-out); outline-offset: -0.25rem }
.room.closed:focus-visible { outline-style: dashed }
.keep-out { max-width: none; padding: 0.75rem 1rem; border-radius: var(--radius); background: var(--keep-out); color: #fff }
.keep-out svg { display: inline; width: 1.1em; height: 1.1em; margin-inline-end: 0.35em; vertical-align: -0.2em }
.room .keep-out { margin: 0 -1rem 0.75rem; padding-block: 0.5rem; border-radius: 0; font-size: 0.85em }
.room .keep-out strong { display: block; font-size: 1.2em }
/* With very many jobs, the gaps alone are wider than the room. */
.marks { display: flex; gap: 2px; height: 0.5rem; margin-top: auto; overflow: hidden }
.marks span { flex: 1; border-radius: 2px; background: var(--status) }
.legend { justify-content: center; --gap: 0.5rem 1.25rem }

/* A finished room gets a red seal, like one from a hanko. */
.hanko {
  display: grid;
  place-items: center;
  width: 3.25rem;
  height: 3.25rem;
  border: 0.3rem double;
  border-radius: 50%;
  color: var(--vermilion);
  rotate: -12deg;
}
.hanko svg, .drops svg { width: 1.5rem; height: 1.5rem }
.room .hanko { position: absolute; inset: 0.75rem 0.75rem auto auto }
.room .drops { position: absolute; inset: 1rem 1rem auto auto; color: light-dark(#2f7fb5, #7cc0ee) }
