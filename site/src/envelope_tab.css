.envelope {
  position: relative;
  width: min(22rem, 100%);
  height: 13.5rem;
  margin-top: .75rem;
  overflow: hidden;
  border-radius: .6rem;
  background: #f1e3c6;
  box-shadow: 0 10px 24px -10px #3b240f80;
  transition: transform .2s;
}
.envelope:hover { transform: rotate(-1.5deg) scale(1.02) }

/* This is the flap. */
.envelope::before { content: ""; position: absolute; inset: 0; background: #e3cea4; clip-path: polygon(0 0, 100% 0, 50% 56%) }

.seal {
  position: absolute;
  top: 50%;
  left: 50%;
  translate: -50% -50%;
  display: grid;
  place-items: center;
  width: 4rem;
  height: 4rem;
  border: 4px solid #8a1c2f;
  border-radius: 50%;
  color: var(--gold);
  background: var(--berry);
}
.seal :global(svg) { width: 1.7rem; height: 1.7rem }
.caption { position: absolute; inset: auto 0 1.1rem; text-align: center; font: 600 1.1rem var(--font-heading); color: #4a3517 }

/* A luggage tag, with a point at one end and a hole for its string. */
.gift-tag {
  padding: 2rem 1.5rem 2rem 5rem;
  border-radius: 0 1rem 1rem 0;
  color: var(--gold);
  background: radial-gradient(circle at 2.4rem 50%, var(--paper) .45rem, var(--gold) .5rem .7rem, var(--berry) .75rem);
  clip-path: polygon(2.5rem 0, 100% 0, 100% 100%, 2.5rem 100%, 0 65%, 0 35%);
}
.gift-tag h2 { margin: .25rem 0 0; font-size: clamp(1.9rem, 6vw, 3rem); line-height: 1.15; color: var(--cream) }

@media (prefers-reduced-motion: no-preference) {
  .gift-tag { transform-origin: 2.4rem 50%; animation: swing .6s ease-out }
}

@keyframes swing {
  from { rotate: -5deg }
  60% { rotate: 1deg }
}
