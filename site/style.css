@import "stet/look";

@palette { color: #2f6b45; gray: warm }

:root {
  --radius: 0.625rem;
  --font-size: 0.9375rem;
  --font-heading: Charter, "Bitstream Charter", "Iowan Old Style", Georgia, serif;
}

.account { color: inherit; text-decoration: none; flex-wrap: nowrap }
.unbroken { white-space: nowrap }
main > .alert { max-width: none; margin-bottom: 1.5rem }
.short-form { max-width: 28rem }
/* The question before a closing has a line for each pantry, and its title has to stay in view. */
dialog[role=alertdialog] p { max-height: 55dvh; overflow-y: auto; white-space: pre-line }
.two-lines { display: grid }
.two-lines small { color: var(--muted-foreground); font-weight: normal }

/* A week, with a column for each day that has times */
.week {
  display: grid;
  grid-template-columns: repeat(auto-fit, minmax(9.5rem, 1fr));
  gap: 1.25rem 0.75rem;
}
.day { display: grid; gap: 0.5rem; align-content: start; max-width: 22rem }
.day > h2, .day > h3 { margin: 0; font-family: var(--font-sans); font-size: 0.9375rem }
.day > :is(h2, h3) small { color: var(--muted-foreground); font-weight: normal }
.tile {
  padding: 0.5rem 0.75rem;
  border: 1px solid var(--border);
  border-radius: var(--radius);
  background: var(--card);
}
.side-by-side { display: flex; flex-wrap: wrap; gap: 0.5rem 1rem }

/* Ranking */
.ranking { display: grid; grid-template-columns: minmax(0, 1fr); gap: 2rem; align-items: start; max-width: none }
@media (min-width: 68rem) {
  .ranking { grid-template-columns: minmax(0, 1fr) 21rem }
}
.ranking-day { display: flex; flex-wrap: wrap; gap: 0.5rem 1rem; padding-top: 0.75rem; border-top: 1px solid var(--border) }
.ranking-day > :first-child { flex: 0 0 9.5rem; align-content: start }
.ranking-day h3 { margin: 0; font-size: 0.9375rem }
.ranking-times { display: grid; flex: 1 1 18rem; grid-template-columns: repeat(auto-fill, minmax(8.25rem, 1fr)); gap: 0.5rem }
.choice { display: flex; align-items: center; justify-content: space-between; text-align: start }
.choice > svg { color: var(--muted-foreground) }
.choice:hover { border-color: var(--primary) }
.choice[aria-pressed=true] {
  border-color: var(--primary);
  background: color-mix(in oklab, var(--primary) 10%, var(--card));
}
.rank {
  display: grid;
  flex: none;
  place-items: center;
  width: 1.625rem;
  height: 1.625rem;
  border-radius: 50%;
  background: var(--primary);
  color: var(--primary-foreground);
  font-size: 0.8125rem;
  font-weight: 600;
}
.position { min-width: 2.25rem; color: var(--primary-text); font-weight: 600 }
.chosen { flex: 1 }

/* What the shelves were like */
.full { --shelf: light-dark(#2f7d4c, #62c288) }
.fair { --shelf: light-dark(#b07c0a, #e5b445) }
.thin { --shelf: light-dark(#c2482b, #f08a6e) }
.shelf-mark { flex: none; width: 1.125rem; height: 1.125rem; fill: var(--shelf) }
.shelf-mark .bare { fill: var(--muted-foreground); opacity: 0.22 }
.shelf-mark.empty-week { fill: none; stroke: var(--foreground); stroke-width: 1.5 }
.outcome { display: inline-flex; align-items: center; gap: 0.375rem; vertical-align: middle }

.tally { display: grid; gap: 0.25rem; padding-top: 0.25rem }
.tally small { color: var(--muted-foreground) }
.tally-bar { display: flex; gap: 2px; height: 0.5rem }
.tally-bar > span { border-radius: 2px; background: var(--shelf) }

/* Recording visits */
.visits { display: grid; gap: 0.5rem; margin-bottom: 1rem; padding: 0; list-style: none }
.visits > li { display: flex; flex-wrap: wrap; align-items: center; gap: 0.5rem 1rem; padding: 0.75rem 1rem }
.visitor { flex: 1 1 11rem; min-width: 0; overflow-wrap: anywhere }
.recorder { overflow: hidden; text-overflow: ellipsis; white-space: nowrap }
.visitor small > * + *::before { content: " · " }
.outcome-buttons { display: flex; flex: 0 1 26rem; gap: 0.375rem }
.outcome-buttons[aria-busy=true] { opacity: 0.6; transition: opacity 0.2s 0.2s }
.outcome-buttons > button { min-height: 2.75rem; padding-inline: 0.375rem }
.outcome-buttons > button:not(.icon) { flex: 1 }
.outcome-buttons > [aria-pressed=true] {
  border-color: var(--shelf, var(--foreground));
  background: color-mix(in oklab, var(--shelf, var(--foreground)) 16%, var(--card));
  box-shadow: inset 0 0 0 1px var(--shelf, var(--foreground));
}
@media (max-width: 30rem) {
  .outcome-buttons > button:not(.icon) { flex-direction: column; gap: 0.125rem; height: 3.5rem }
}
/* On the right, an Undo would come up over the next row's buttons. */
.toasts.on-the-left { --toasts-inset: auto auto 1rem 1rem }
.stepper { --gap: 0.25rem; flex-wrap: nowrap }

/* The order of the pick */
.publish-bar { padding: 0.875rem 1rem }
.publish-bar > .two-lines { flex: 1 1 16rem }
.getting-started { max-width: 40rem }
.getting-started svg { width: 1.375rem; height: 1.375rem }
.shelf-marks { display: inline-flex; gap: 0.125rem }
.average { font-weight: 600 }
.turns { margin: 0; padding: 0; list-style: none }
.turn {
  display: grid;
  grid-template-columns: 2.25rem minmax(0, 1fr) auto;
  gap: 0.375rem 1rem;
  padding-block: 0.875rem;
}
.turn + .turn { border-top: 1px solid var(--border) }
.turn-position { color: var(--primary-text); font: 700 1.625rem / 1.1 var(--font-heading); text-align: center }
.turn-story > .row { row-gap: 0.125rem }
.turn-story { display: grid; gap: 0.125rem; overflow-wrap: anywhere }
.turn-story p { max-width: none; margin: 0; color: var(--muted-foreground); font-size: 0.875rem }
.turn-result { display: grid; gap: 0.25rem; align-content: start; justify-items: end }
@media (max-width: 40rem) {
  .turn { grid-template-columns: 1.75rem minmax(0, 1fr); column-gap: 0.5rem }
  .turn-result { grid-column: 2; display: flex; flex-wrap: wrap; align-items: center; gap: 0.5rem }
}
.slot { display: grid; min-height: 4.5rem; align-content: start; gap: 0.25rem; overflow-wrap: anywhere }
.slot > small { color: var(--muted-foreground) }
.booked { display: flex; align-items: center; justify-content: space-between; gap: 0.25rem }
.booked > button { flex: none }
.ours { border-color: var(--primary); background: color-mix(in oklab, var(--primary) 10%, var(--card)) }
.today > h2, .today > h2 > small { color: var(--primary-text) }
.vacant { border-style: dashed; background: none }

/* A pantry's page */
.cards { display: grid; grid-template-columns: repeat(auto-fit, minmax(14rem, 1fr)); gap: 0.75rem }
.summary { display: grid; gap: 0.375rem; align-content: start; justify-items: start }
.summary > * { margin: 0 }
.summary > h2 { color: var(--muted-foreground); font: 500 0.875rem var(--font-sans) }
.summary > strong { font: 700 1.375rem / 1.2 var(--font-heading) }
.summary > ol { max-height: 7.5rem; overflow-y: auto; padding-inline-start: 1.5rem; width: 100% }
.priority > strong { font: 700 2.5rem / 1 var(--font-heading) }
.priority .shelf-mark { width: 1.875rem; height: 1.875rem }
.empty-weeks > ul { display: grid; grid-template-columns: repeat(auto-fill, minmax(13rem, 1fr)); gap: 0.5rem; max-width: none; padding: 0 }
.empty-weeks li { margin: 0 }

/* Signing in */
.welcome {
  display: grid;
  grid-template-columns: repeat(auto-fit, minmax(min(20rem, 100%), 1fr));
  gap: 2rem 4rem;
  align-content: center;
  align-items: center;
  max-width: 60rem;
  min-height: 100dvh;
  margin-inline: auto;
  padding: 1.5rem;
}
.welcome h1 { font-size: clamp(2rem, 5vw, 3.25rem); line-height: 1.05 }
.welcome h1 + p { font-size: 1.125rem }
.welcome svg { width: 3.5rem; height: 3.5rem; color: var(--primary-text) }
.sign-in { width: 100%; max-width: 24rem; margin-inline: auto }
.signed-out { visibility: hidden }
.sign-in-again { width: 26rem; border: 0; background: none; box-shadow: none }
.sign-in-again[open] { display: grid; gap: 1rem }
.sign-in-again > .row { order: -1 }
.sign-in-again::backdrop { background: var(--background) }
fieldset[name=code] { display: contents }
