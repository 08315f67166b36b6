@import "stet/look";

/* The versions bring their own colors, so the app keeps to ink, paper and one accent. */
@palette { color: #b4451f; gray: warm; buttons: ink }

:root {
  --font-heading: "Iowan Old Style", "Palatino Linotype", Charter, Georgia, serif;
  --font-size: 15px;
}

/* A campaign's versions, with a panel that stays in view beside them. */
.with-panel { display: grid; grid-template-columns: minmax(0, 1fr) 24rem; gap: 1.5rem 3rem; align-items: start }
.with-panel > aside { position: sticky; top: 4.5rem; display: grid; gap: 1rem }

@media (max-width: 56rem) {
  .with-panel { grid-template-columns: minmax(0, 1fr) }
  .with-panel > aside { position: static }
}

/* Signing in */

.sign-in { width: 100%; max-width: 24rem; margin-inline: auto }
.sign-in button { width: 100% }
.sign-in-dialog { width: 24rem; padding: 0; border: 0; background: none }
.signed-out { visibility: hidden }
.sign-in-again { width: 26rem; border: 0; background: none; box-shadow: none }
.sign-in-again[open] { display: grid; gap: 1rem }
.sign-in-again > .row { order: -1 }
.sign-in-again::backdrop { background: var(--background) }
fieldset[name=code] { display: contents }
