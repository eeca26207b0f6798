@import "stet/look";

@palette { color: #1f4478; gray: warm }

:root {
  --font-size: 15px;
  --font-heading: Charter, "Bitstream Charter", "Iowan Old Style", Georgia, serif;
}

.masthead h1 { font-size: clamp(1.6rem, 4vw, 2.25rem); line-height: 1.15; overflow-wrap: anywhere }
.masthead p { max-width: 46rem; overflow-wrap: anywhere }

/* Forms */
.hint { display: block; margin-top: .25rem; color: var(--muted-foreground) }
.field-pair { display: grid; gap: 1rem; grid-template-columns: repeat(auto-fit, minmax(13rem, 1fr)) }

/* Signing in */
.sign-in-dialog { width: 24rem; padding: 0; border: 0 }
.sign-in { width: 100%; max-width: 24rem; margin-inline: auto }
.signed-out { visibility: hidden }
.sign-in-again { width: 26rem; border: 0; background: none; box-shadow: none }
.sign-in-again[open] { display: grid; gap: 1rem }
.sign-in-again > .row { order: -1 }
.sign-in-again::backdrop { background: var(--background) }
fieldset[name=code] { display: contents }
