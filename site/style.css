@import "stet/look";

@palette { color: #1f4478; gray: warm }

:root {
  --font-size: 15px;
  --font-heading: Charter, "Bitstream Charter", "Iowan Old Style", Georgia, serif;
}

.masthead h1 { font-size: clamp(1.6rem, 4vw, 2.25rem); line-height: 1.15; overflow-wrap: anywhere }
.masthead p { max-width: 46rem; overflow-wrap: anywhere }

p.empty { border: 1px dashed var(--border); border-radius: var(--radius) }

/* Each position has one color everywhere, and is always named beside it. */
.side-support { --side: light-dark(#0b7a66, #4fd1b5) }
.side-oppose { --side: light-dark(#b4480f, #f79a5e) }
.side-neutral { --side: light-dark(#5d5a9c, #aeabf0) }
.position { display: inline-flex; align-items: baseline; gap: .4em; color: var(--side); font-weight: 600 }
.position::before { content: ""; width: .6em; height: .6em; border-radius: 50%; background: var(--side) }

/* Every page begins with this warning, and on a fast connection it's gone before it would show. */
.clock-warning { animation: held-back 1s }
@keyframes held-back { from, to { position: absolute; transform: scale(0) } }

/* The list of matters */
.notice { position: relative; --gap: .7rem; overflow-wrap: anywhere }
.notice > p { max-width: none; margin: 0 }
.notice:hover { border-color: var(--primary-text) }
.notice h2 { font: 600 1.4rem/1.2 var(--font-heading) }
.notice h2 a { color: var(--primary-text); text-decoration: none }
.notice h2 a::after { content: ""; position: absolute; inset: 0 }
.turnout { padding-top: .7rem; border-top: 1px solid var(--border) }
.turnout b { color: var(--foreground) }
.how { padding: 1.5rem; border-radius: var(--radius); background: #16335c; color: #fff }
.how h2 { display: flex; align-items: center; gap: .6rem; color: inherit; font: 600 1.2rem/1.3 var(--font-heading) }
.how p { margin: .4rem 0 0; color: #d3def0 }
.how p + h2 { margin-top: 1.5rem }

/* A matter */
.facts { display: flex; flex-wrap: wrap; align-items: center; gap: .4rem 1.1rem; color: var(--muted-foreground) }
.facts > span { display: inline-flex; align-items: center; gap: .4rem }
.sections { display: flex; flex-wrap: wrap; gap: 0 1.5rem; box-shadow: inset 0 -1px var(--border) }
.sections a { padding-block: .6rem; border-bottom: 2px solid transparent; color: var(--muted-foreground); font-weight: 600; text-decoration: none; white-space: nowrap }
.sections a:hover { color: var(--foreground) }
.sections a[aria-current] { border-color: var(--primary-text); color: var(--primary-text) }
.speaker { display: flex; flex-wrap: wrap; align-items: center; gap: .1rem .5rem; white-space: normal; overflow-wrap: anywhere }
.speaker small { flex-basis: 100%; color: var(--muted-foreground); font-weight: 400 }
.numbered { display: flex; align-items: baseline; gap: .6rem }
.place { min-width: 1.4em; color: var(--muted-foreground); font-variant-numeric: tabular-nums }
tr:has(.outlook-unlikely) { --row-background: var(--muted) }
.outlook-likely { color: var(--muted-foreground) }

tr:has(.you) { --row-background: color-mix(in srgb, var(--primary) 10%, var(--background)) }

/* On a phone, each speaker takes two lines in place of five columns. */
@media (max-width: 40rem) {
  .order table, .order tbody { display: block }
  .order thead { display: none }
  .order tr { display: flex; flex-wrap: wrap; align-items: center; gap: .2rem .7rem; height: auto; padding: .6rem .5rem; border-bottom: 1px solid var(--border); background: var(--row-background) }
  .order tr > * { height: auto; padding: 0; border: 0; background: none; box-shadow: none; font-size: .9rem }
  .order tr > :first-child { flex-basis: 100%; max-width: none; font-size: 1rem }
  .order .minutes::after { content: " min" }
}

/* The aside keeps its place in the column on a phone, and stands to the right on a wider screen. */
.with-aside { display: grid; gap: 1.5rem; grid-template-columns: minmax(0, 1fr); align-items: start }
.with-aside aside h3 { padding-top: 1rem; border-top: 1px solid var(--border) }
aside .figures { column-gap: 1.5rem }
@media (min-width: 64rem) {
  .with-aside:has(> aside) { grid-template-columns: minmax(0, 1fr) 21rem; grid-template-rows: auto 1fr }
  .with-aside > aside { grid-area: 1 / 2 / span 2 }
}

/* The podium */
.floor { display: flex; flex-wrap: wrap; align-items: center; justify-content: space-between; gap: .8em 1.5em }
progress { display: block; width: 100%; height: .45em }
progress::-webkit-progress-value { height: 100%; background: var(--side) }
progress::-webkit-progress-bar { height: 100% }
progress::-moz-progress-bar { background: var(--side) }
.introduction { display: grid; gap: .2em; flex: 1 1 12em }
.introduction strong { font: 600 1.75em/1.15 var(--font-heading) }
.caption { color: var(--muted-foreground); font-size: .8em; font-weight: 600; letter-spacing: .07em; text-transform: uppercase }
.recess { margin: 0; font: 600 1.75em/1.15 var(--font-heading) }
/* These keep a paragraph's margin, which their stack would take away. */
:not(:last-child) > .interval, .time-is-up { margin-bottom: .85em }
.notice .recess { font: inherit; font-weight: 600 }
.podium-buttons button { min-width: 8em; min-height: 2.9rem; padding-inline: 1.1rem }
/* There's always room for "Clock paused", so that no button moves when it appears. */
.clock { display: grid; grid-template-rows: auto 1.7em; align-items: center; justify-items: start }
.countdown { margin: 0; font-size: 3em; font-weight: 600; line-height: 1; font-variant-numeric: tabular-nums }
.countdown small { font-size: .35em; font-weight: 400 }

/* The forecast */
.figures { display: flex; flex-wrap: wrap; gap: .75rem 2.5rem; margin: 0 }
.figures dt { color: var(--muted-foreground); font-size: .875rem; font-weight: 400 }
.figures dd { margin: 0; font-size: 1.6rem; font-weight: 600; font-variant-numeric: tabular-nums }
.forecast .figures { flex-wrap: nowrap; align-items: end; column-gap: clamp(1rem, 4vw, 2.5rem) }
.timeline { margin: 0 }
.timeline svg { display: block; width: 100%; height: 44px; overflow: visible; background: linear-gradient(var(--border), var(--border)) 0 19px / 100% 2px no-repeat }
.timeline rect { fill: var(--side) }
.timeline .unreached { opacity: .28 }
.timeline line { stroke: var(--foreground); stroke-width: 2 }
.timeline figcaption { width: max-content; margin-top: .15rem; font-size: .8rem; font-weight: 600 }

/* The record */
.shares { display: grid; gap: 1.25rem 2rem; grid-template-columns: repeat(auto-fit, minmax(12rem, 1fr)) }
.shares > div { display: grid; gap: .3rem }
.shares strong { font-size: 1.9rem; line-height: 1.1; font-variant-numeric: tabular-nums }
.hearing { margin-top: 2rem }

/* The room display, whose text grows with the screen. This part holds at every width, and the two below only add to it. */
.display {
  display: grid; align-items: center; min-height: 100dvh;
  background: #0e1a2c; color: var(--foreground); font-size: max(1rem, min(1.6vw, 2.8vh));
}
.display h1 a { color: inherit; text-decoration: none }
.display .badge { font-size: .85em; line-height: 1.5 }
.display .speaker small { font-size: .85em }
.display .facts svg { width: 1em; height: 1em }
.display .clock-warning { padding: 0 .5em; font-size: .85em; line-height: 1.5 }
.display .floor { display: grid; grid-template-columns: minmax(0, 1fr) }
.display .recess:last-child, .interval { font: 600 3.2em/1.15 var(--font-heading) }
.display .clock { display: flex; flex-wrap: wrap; align-items: baseline }
.display .clock .badge { font-size: 1.6em }
.display .countdown { font-size: min(8em, 22vw) }
.coming-up ol { margin: .4em 0; padding: 0; list-style: none }
.coming-up li { display: grid; grid-template-columns: auto minmax(0, 1fr) auto; gap: 0 .6em; align-items: baseline; margin: 0; padding: .4em 0; border-top: 1px solid #ffffff26 }
.coming-up strong { grid-column: span 2; font-size: 1.2em; overflow-wrap: anywhere }
.coming-up .outlook { grid-column: span 2 }
.coming-up time, .coming-up .outlook { justify-self: end }

/* On a phone, the display is one column, which scrolls. */
@media (width < 50rem) {
  .display { gap: 1.5em 3em; padding: 1.6em 2.2em }
  .display h1 { font-size: 1.9em; line-height: 1.15 }
  .display .speaker strong { font-size: 3.2em }
  .display .speaker small { line-height: 1.5 }
  .display .recess:not(:last-child) { font-size: 2.2em }
  .display .clock { gap: .5em 1em }
}

/* Nobody can scroll a projector, which is at least 62em by 35em here. display_screen.stet says which texts are `long`. */
@media (width >= 50rem) {
  .display { grid-template: auto 1fr / minmax(0, 3fr) minmax(0, 2fr); gap: .8em 2.5em; padding: 1.1em 2.2em }
  .display .stack, .display .floor { --gap: .4em; gap: .4em }
  .display-title { grid-column: 1 / -1; min-width: 0 }
  .display h1:not(.long) { font-size: 1.9em; -webkit-line-clamp: 1 }
  .display h1.long { font-size: 1.4em; -webkit-line-clamp: 2 }
  .display .facts { flex-wrap: nowrap; white-space: nowrap }
  .display .facts > :last-child { min-width: 0 }
  .display .speaker strong { flex-basis: 100%; -webkit-line-clamp: 2 }
  .display .speaker strong:not(.long) { font-size: 3em }
  .display .speaker strong.long { font-size: 1.8em }
  .display .speaker small { flex: 1 1 0; -webkit-line-clamp: 2 }
  .display .clock { gap: 0 1em }
  .display .countdown { white-space: nowrap }
  .display .countdown small { font-size: .25em }

  /* A recess and the speech that it paused share the room. */
  .display .recess:not(:last-child) { font-size: 1.8em }
  .display .recess + .floor .speaker strong:not(.long) { font-size: 2.1em }

  /* Whatever people type is cut off, after the lines that it's given above, or else after one. */
  .display h1, .display .speaker > :is(strong, small) { display: -webkit-box; -webkit-box-orient: vertical; overflow: hidden; overflow-wrap: anywhere; line-height: 1.25 }
  .display .facts > :last-child > span, .coming-up strong { overflow: hidden; text-overflow: ellipsis; white-space: nowrap }
}

/* Forms */
.position-choice { display: flex; flex-flow: row wrap; gap: .4rem }
.position-choice label { flex: auto; gap: .4rem; padding: .55rem; border: 1px solid var(--border); border-radius: var(--radius); color: var(--side); font-weight: 600 }
.position-choice label:has(:checked) { border-color: var(--side); background: color-mix(in srgb, var(--side) 10%, transparent) }
.change-position, .strike { width: 30rem; overflow-wrap: anywhere }
.strike label > *, .strike input { width: 100% }
.settings { max-width: 42rem }
.hint { display: block; margin-top: .25rem; color: var(--muted-foreground) }
.field-pair { display: grid; gap: 1rem; grid-template-columns: repeat(auto-fit, minmax(13rem, 1fr)) }

/* Signing in */
.sign-in-dialog { width: 24rem; padding: 0; border: 0 }
.sign-in { width: 100%; max-width: 24rem; margin-inline: auto }
.signed-out { visibility: hidden }
.sign-in-again { width: 26rem; border: 0; background: none; box-shadow: none }
.sign-in-again[open] { display: grid; gap: 1rem }
.sign-in-again > .row { order: -1 }
.sign-in-again::backdrop { background: var(--background) }
fieldset[name=code] { display: contents }
