@import "stet/look";

/* The colors are a kente cloth's: green for what can be pressed, and gold for the elders. */
@palette { color: #17603a; gray: warm }

:root {
  --font-size: 16px;
  --font-heading: "Iowan Old Style", "Palatino Linotype", Palatino, Georgia, serif;
  --background: light-dark(#fcf9f2, #14120e);
  --gold: #e0a416;
  --gold-wash: light-dark(#fdf3d7, #33290f);
}

h1, h2, h3 { overflow-wrap: anywhere }

/* The look spaces an article as prose, but these are cards, which have gaps of their own. */
article.card :is(h1, h2, h3, p, ol, details) { margin-block: 0 }
article.card form { max-width: none }

.kente {
  height: 12px;
  background:
    repeating-linear-gradient(90deg,
      transparent 0 40px, #1c1917 40px 44px, var(--gold) 44px 52px, #b3261e 52px 68px,
      var(--gold) 68px 76px, #1c1917 76px 80px),
    linear-gradient(var(--gold) 25%, #17603a 25% 75%, var(--gold) 75%);
}

.doorstep { width: 100%; max-width: 32rem; margin-inline: auto; padding: 12vh 1rem 2rem }
.sign-in { width: 100%; max-width: 27rem; margin-inline: auto }
.sign-in > svg { width: 2.5rem; height: 2.5rem; color: var(--primary-text) }
.signed-out { visibility: hidden }
.sign-in-again { width: 30rem; border: 0; background: none; box-shadow: none }
.sign-in-again[open] { display: grid; gap: 1rem }
.sign-in-again > .row { order: -1 }
.sign-in-again::backdrop { background: var(--background) }
.password-form { max-width: 27rem }

.notice { padding: 1rem 1.25rem; border: 1px solid var(--gold); border-radius: var(--radius); background: var(--gold-wash) }

/* Relatives */
.name-tag { display: inline-flex; align-items: center; gap: .625rem; min-width: 0; color: inherit; text-decoration: none }
.name-tag > span:last-child { display: grid; line-height: 1.3; overflow-wrap: anywhere }
.name-tag b { font-weight: 600 }
.name-tag small { color: var(--primary-text) }
.name-tag:hover b { text-decoration: underline }
.person-row { display: flex; align-items: center; justify-content: space-between; gap: .75rem }
.elders .badge { max-width: 7rem; height: auto; white-space: normal; text-align: center }
/* What's said of a spokesperson goes under their elder's name. */
.elders .spoken-for { flex-direction: column; align-items: start; gap: .375rem }
.elders .spoken-for .badge { max-width: calc(100% - 2.625rem); margin-inline-start: 2.625rem; text-align: start; overflow-wrap: anywhere }
.spokesperson-controls { --gap: .375rem; margin-block-start: -.625rem; margin-inline-start: 2.625rem }
.profile > .avatar { width: 4rem; height: 4rem; margin-inline-end: .5rem; font-size: 1.4rem }
.ties { --column-width: 16rem; --gap: 1rem; align-items: stretch }
.ties > .card { align-content: start }
.chain { display: flex; flex-wrap: wrap; gap: 1rem; padding: 0; list-style: none }
.chain li { display: flex; align-items: center; gap: 1rem; margin: 0 }
.chain li + li::before { content: "→"; color: var(--muted-foreground) }

/* News */
.with-aside { display: grid; grid-template-columns: minmax(0, 1fr); gap: 1.25rem; align-items: start }
@media (min-width: 56rem) {
  .with-aside { grid-template-columns: minmax(0, 1fr) 23rem; grid-template-rows: auto 1fr }
  .with-aside > aside { grid-row: span 2 }
}
.fact { display: flex; align-items: center; gap: .5rem }
.fact > svg, .person-row > :not(.name-tag) { flex: none }
.story, .letter { display: grid; gap: .75rem; overflow-wrap: anywhere }
.story { position: relative }
.story:hover { border-color: var(--primary) }
.story h2 { font-family: var(--font-heading); font-size: 1.45rem }
.story h2 a { color: inherit; text-decoration: none }
/* The headline's link covers its whole card. */
.story h2 a::after { content: ""; position: absolute; inset: 0 }
.story.for-elder { border-color: var(--gold); background: var(--gold-wash) }
.excerpt { display: -webkit-box; -webkit-box-orient: vertical; -webkit-line-clamp: 3; overflow: hidden }
.stage > svg, .acknowledge h2 > svg { color: light-dark(#946200, var(--gold)) }
.letter { gap: 1.25rem; padding: clamp(1.25rem, 3vw, 2rem) }
.message { white-space: pre-wrap; overflow-wrap: anywhere }
.letter .message { font-size: 1.125rem; line-height: 1.65 }
.acknowledge :is(button, .button) { min-height: 3.25rem; padding-inline: 1.75rem; font-size: 1.125rem }
.settled { line-height: 1.25; overflow-wrap: anywhere }
.one-of { display: grid }
.one-of > * { grid-area: 1 / 1; margin: 0 }
.one-of > .unshown { visibility: hidden }
.reply { display: grid; gap: .375rem; padding-bottom: 1rem; border-bottom: 1px solid var(--border) }

/* Writing */
form.with-aside { max-width: none }
textarea.roomy { min-height: 9rem }
.group-row { display: flex; flex-wrap: wrap; gap: .5rem }
.group-row > :not(button) { flex: 1 1 14rem; width: auto; min-width: 0 }
.spokesperson-row { align-items: end }
.wraps { max-width: 100%; height: auto; white-space: normal; overflow-wrap: anywhere }
/* What tells two namesakes apart is at the end. */
[role=option] { padding-block: .25rem; white-space: normal; overflow-wrap: anywhere }
.group-row input { width: 100% }
.roll { --gap: .625rem; max-height: 24rem; overflow-y: auto }
.when { --column-width: 9rem; --gap: 1rem }
