@import "stet/look";

@palette { color: #2f6b45; gray: warm }

:root {
  --radius: 0.625rem;
  --font-heading: Charter, "Bitstream Charter", "Iowan Old Style", Georgia, serif;
}

.account { color: inherit; text-decoration: none; flex-wrap: nowrap }
.short-form { max-width: 28rem }
.two-lines { display: grid }
.two-lines small { color: var(--muted-foreground); font-weight: normal }

/* Signing in */
.welcome {
  display: grid;
  grid-template-columns: repeat(auto-fit, minmax(min(20rem, 100%), 1fr));
  gap: 2rem 4rem;
  align-content: center;
  align-items: center;
  max-width: 60rem;
  min-height: 100dvh;
  margin-inline: auto;
  padding: 1.5rem;
}
.welcome h1 { font-size: clamp(2rem, 5vw, 3.25rem); line-height: 1.05 }
.welcome h1 + p { font-size: 1.125rem }
.welcome svg { width: 3.5rem; height: 3.5rem; color: var(--primary-text) }
.sign-in { width: 100%; max-width: 24rem; margin-inline: auto }
.signed-out { visibility: hidden }
.sign-in-again { width: 26rem; border: 0; background: none; box-shadow: none }
.sign-in-again[open] { display: grid; gap: 1rem }
.sign-in-again > .row { order: -1 }
.sign-in-again::backdrop { background: var(--background) }
fieldset[name=code] { display: contents }
