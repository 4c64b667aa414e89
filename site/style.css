@import "stet/look";

/* Cranberry, pine and gold on cream paper. A screen's own styles are beside its .stet file. */
@palette { color: #a8263c; gray: warm }

:root {
  --berry: #a8263c;
  --pine: #17453a;
  --gold: #ecc87a;
  --cream: #fbf5ea;
  --paper: light-dark(var(--cream), #171412);
  --radius: 10px;
  --font-size: 1rem;
  --spacing: 4.5px;
  --font-heading: "Iowan Old Style", "Palatino Linotype", Palatino, Georgia, serif;
}

html, body { background: var(--paper) }
h1, h2, h3, p { overflow-wrap: anywhere }
h1 { font-size: clamp(1.7rem, 5vw, 2.3rem) }
h2, h3 { font: 600 1.4rem / 1.25 var(--font-heading) }

/* The frame */

.top-bar, .page { width: 100%; max-width: 64rem; margin-inline: auto; padding: 1rem }
.top-bar, .heading { display: flex; align-items: center; justify-content: space-between; gap: .75rem }
.heading { flex-wrap: wrap; margin-top: 1.25rem }
.heading h1, .front-door h1 { margin-bottom: 0 }
.page { display: grid; grid-template-columns: minmax(0, 1fr); gap: 1.25rem; padding-block: .25rem 4rem }
.page.slim { max-width: 30rem; padding-top: 12vh }
.page.slim h1 { font-size: 1.6rem }

.two-columns { display: grid; grid-template-columns: minmax(0, 1fr); gap: 1rem; align-items: start }
.two-columns .stack { --gap: 1rem }
.list > li { align-items: center }

@media (min-width: 52rem) {
  .two-columns { grid-template-columns: minmax(0, 4fr) minmax(0, 3fr) }
}

.wordmark {
  display: flex;
  align-items: center;
  gap: .5rem;
  font: 600 1.15rem var(--font-heading);
  color: var(--primary-text);
  text-decoration: none;
}

/* Parts that several screens use */

.wrapping-paper {
  padding: clamp(1.25rem, 4vw, 2.25rem);
  border-radius: 1rem;
  color: var(--cream);
  background:
    radial-gradient(#ffffff12 2px, transparent 2.5px) 0 0 / 28px 28px,
    radial-gradient(#ffffff12 2px, transparent 2.5px) 14px 14px / 28px 28px,
    var(--pine);
}
.wrapping-paper :is(h1, .facts) { color: inherit }
.wrapping-paper :is(svg, .wordmark, .eyebrow) { color: var(--gold) }

.eyebrow { font-size: .8rem; font-weight: 600; letter-spacing: .08em; text-transform: uppercase }
.eyebrow + h1 { margin-top: 0 }
.description { max-width: 44rem; white-space: pre-line }

.facts, .promises { display: flex; flex-wrap: wrap; gap: .35rem 1.25rem; margin: 0; padding: 0 }
.facts { color: var(--muted-foreground) }
.facts li, .promises li { display: flex; align-items: center; gap: .45rem }

.aside { display: flex; gap: .5rem; font-size: .9rem; color: var(--muted-foreground) }
.aside svg { flex: none; margin-top: .2rem }

.placeholder { display: grid; justify-items: center; gap: .75rem; padding: 3rem 1.5rem; text-align: center }
.placeholder > svg { width: 2.75rem; height: 2.75rem; color: var(--primary-text); stroke-width: 1.4 }
.placeholder p { max-width: 28rem; color: var(--muted-foreground) }

.lone-form { width: 100%; max-width: 36rem; margin-inline: auto }
.field-pair { display: grid; gap: 1rem; grid-template-columns: repeat(auto-fit, minmax(11rem, 1fr)) }

/* Signing in */

.front-door { display: grid; gap: 1.5rem; align-content: center; align-items: center; min-height: 100dvh; max-width: 64rem; margin-inline: auto; padding: 1rem }
.front-door .wrapping-paper { --gap: 1.5rem }
.promises { flex-direction: column; gap: .9rem }
.promises li { gap: .75rem }

@media (min-width: 52rem) {
  .front-door { grid-template-columns: minmax(0, 1fr) 24rem }
  .front-door .wrapping-paper { padding: 4rem 3rem }
  .front-door h1 { font-size: 2.7rem; line-height: 1.1 }
}

.sign-in :is(button, .button) { width: 100% }
.sign-in { width: 100%; max-width: 24rem; margin-inline: auto }
.signed-out { visibility: hidden }
.sign-in-again { width: 26rem; border: 0; background: none; box-shadow: none }
.sign-in-again[open] { display: grid; gap: 1rem }
.sign-in-again > .row { order: -1 }
.sign-in-again::backdrop { background: var(--paper) }
fieldset[name=code] { display: contents }
