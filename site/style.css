@import "stet/look";

@palette { color: #3b4a9e; gray: warm }

:root {
  --serif: "Iowan Old Style", "Palatino Linotype", Palatino, Charter, Georgia, serif;
  --font-size: 15px;
  --font-heading: var(--serif);
  --on-side: light-dark(#fff, #16181d);
}

/* The three sides of the scale. Orange and blue can be told apart with any color blindness. */
.disagree { --side: light-dark(#b9502a, #ee9468) }
.unsure { --side: light-dark(#77726b, #aaa59d) }
.agree { --side: light-dark(#1f6f9b, #6db7e0) }

/* Text that people wrote keeps its line breaks. */
.written { white-space: pre-line; overflow-wrap: anywhere }

/* An account's name may be a long address. */
.own-name { max-width: 35vw; overflow: hidden; text-overflow: ellipsis }

/* The home screen */
.study-cards { display: grid; grid-template-columns: repeat(auto-fill, minmax(min(22rem, 100%), 1fr)); gap: 1rem }
.study-card { display: grid; gap: .5rem; align-content: start; color: inherit; text-decoration: none; overflow-wrap: anywhere }
.study-card:hover { border-color: var(--primary) }

/* A study's frame */
.study-header { display: grid; gap: .5rem }
.study-header h1 { overflow-wrap: anywhere }
.study-header > * { margin-block: 0 }
.sections { display: flex; flex-wrap: wrap; gap: 0 1.5rem; border-bottom: 1px solid var(--border) }
.sections a { padding-block: .6rem; border-bottom: 2px solid transparent; color: var(--muted-foreground); font-weight: 500; text-decoration: none; white-space: nowrap }
.sections a:hover { color: var(--foreground) }
.sections a[aria-current] { border-color: var(--primary); color: var(--primary-text) }
form.roomy { max-width: 48rem }
.group-fields { --gap: .5rem }
.group-fields .row { flex-wrap: nowrap; align-items: start }
.group-fields .row > div { flex: 0 1 22rem; min-width: 0 }
.group-fields input { width: 100% }
.method { display: grid; gap: .5rem; max-width: 44rem }

.next-step { border-inline-start: 3px solid var(--primary) }
.set-up { display: grid; gap: .5rem }
.set-up li::marker { font-weight: 600 }
.finish { padding-top: 1rem; border-top: 1px solid var(--border) }

/* Statements */
.wording { font-family: var(--serif); font-size: 1.125rem; line-height: 1.45; overflow-wrap: anywhere }
.statement { display: flex; flex: 1; flex-wrap: wrap; gap: .5rem .75rem; align-items: baseline; min-width: 0 }
.statement > button { align-self: start }
.statement > :is(button, label):nth-child(3) { margin-inline-start: 2.25rem }
.statement > :is(div, form) { flex: 1 1 14rem; min-width: 0; --gap: .5rem }
.numbered { display: flex; gap: .5rem; align-items: baseline }
.ordinal { min-width: 1.5rem; color: var(--muted-foreground); font-variant-numeric: tabular-nums }

/* Rating */
.eyebrow { color: var(--muted-foreground); font-size: .8125rem; font-weight: 600; letter-spacing: .04em; text-transform: uppercase }
h2.wording { max-width: 56rem; margin-block: .25rem; font-size: 1.6rem; font-weight: 500; line-height: 1.3; text-wrap: pretty }
.question { padding-top: .5rem }
.rating-desk { display: grid; grid-template-columns: minmax(0, 44rem); gap: 1rem; align-items: start }
.rating-desk > form { max-width: none }
.rating-desk .actions { justify-content: end }
.entries { display: flex; flex-wrap: wrap; gap: .35rem; align-items: center }
.entries a { display: flex; gap: .4rem; align-items: center; padding: .2rem .25rem .2rem .65rem; border: 1px solid var(--border); border-radius: 1rem; background: var(--card); color: inherit; font-variant-numeric: tabular-nums; text-decoration: none }
.entries a:hover, .entries a[aria-current] { border-color: var(--primary) }
.entries a[aria-current] { box-shadow: 0 0 0 1px var(--primary); font-weight: 700 }
.entries .score { width: 1.35rem; height: 1.35rem; font-size: .75rem }
.score { display: inline-grid; flex: none; place-items: center; width: 1.6rem; height: 1.6rem; border-radius: 50%; background: var(--side); color: var(--on-side); font-size: .875rem; font-weight: 700 }
.score.abstained { border: 1.5px solid var(--muted-foreground); color: var(--foreground) }
.score.unrated { border: 1.5px dashed var(--input) }
.nine { display: grid; grid-template-columns: repeat(9, minmax(0, 1fr)); gap: .3rem }
.scale label { position: relative; display: flex; align-items: center; justify-content: center; height: 3rem; padding: 0; border: 1px solid color-mix(in srgb, var(--side) 55%, transparent); border-radius: var(--radius); background: color-mix(in srgb, var(--side) 10%, transparent); font-size: 1.125rem; font-weight: 600 }
.scale .abstain { --side: var(--muted-foreground); height: 2.5rem; margin-top: .25rem; font-size: 1rem; font-weight: 500 }
.scale label:hover { background: color-mix(in srgb, var(--side) 25%, transparent) }
.scale label:has(:checked) { background: var(--side); color: var(--on-side) }
.scale label:has(:focus-visible) { outline: 2px solid var(--ring); outline-offset: 2px }
.scale input { position: absolute; inset: 0; width: 100%; height: 100%; margin: 0; opacity: 0; cursor: pointer }
.thirds { display: grid; grid-template-columns: repeat(3, 1fr); gap: .3rem; color: var(--muted-foreground); font-size: .875rem; text-align: center }

/* The form stays in view beside a long list of reasons. */
@media (width >= 60rem) {
  .rating-desk.has-feedback { grid-template-columns: minmax(0, 1fr) 28rem }
  .rating-desk.has-feedback > form { position: sticky; top: 4.5rem }
}

@media (width < 40rem) {
  h2.wording { font-size: 1.3rem }
}

/* Feedback */
.verdict { white-space: nowrap }
.histogram { display: grid; gap: .25rem }
.histogram ol { margin: 0; padding: 0; list-style: none }
.histogram li { display: flex; flex-direction: column; justify-content: end; margin: 0; text-align: center }
.histogram .count { font-size: .875rem; font-weight: 600 }
.histogram .bar { border-radius: 4px 4px 0 0; background: var(--side) }
.histogram .tick { padding-block: .15rem; border-top: 2px solid var(--side); color: var(--muted-foreground); font-size: .875rem }
.histogram .mine .tick { border-radius: 0 0 4px 4px; background: var(--foreground); color: var(--background); font-weight: 700 }
.badge.too-few { min-width: 12rem; height: auto; margin-block: .15rem; white-space: normal; overflow-wrap: anywhere }
.verdict:has(.too-few) { white-space: normal }
.group-results { display: grid; grid-template-columns: repeat(auto-fit, minmax(min(17rem, 100%), 1fr)); gap: .75rem }
.group-result { display: grid; gap: .5rem; align-content: space-between; padding: .75rem; border: 1px solid var(--border); border-radius: var(--radius) }
.group-result h4 { margin: 0; overflow-wrap: anywhere }
.reasons { display: grid; gap: 1.25rem }
.reasons > div { display: grid; gap: .5rem }
.reasons :is(h4, p) { margin: 0 }
.reason { display: flex; gap: .6rem; align-items: baseline }
.reason.own { padding: .6rem .75rem; border-radius: var(--radius); background: var(--muted) }
.split-bar { display: flex; gap: 1px; width: 10rem; max-width: 100%; overflow: hidden; border-radius: 4px }
.split-bar span { flex-basis: 0; background: var(--side); color: var(--on-side); font-size: .75rem; font-weight: 600; line-height: 1.25rem; text-align: center }
.legend { display: flex; flex-wrap: wrap; gap: .25rem 1rem; color: var(--muted-foreground); font-size: .875rem }
.legend span::before { content: ""; display: inline-block; width: .7rem; height: .7rem; margin-inline-end: .35rem; border-radius: 2px; background: var(--side) }
.results .row-link { font-family: var(--serif); font-size: 1rem; font-weight: 400 }
.results .numbered { padding-block: .4rem }
.dropout-warning { max-width: 48rem }
.history { max-width: 48rem }
.wording-change { font-family: var(--serif); font-size: 1.0625rem }
.wording-change .prose-toolbar { display: none }
.histogram, .score, .split-bar { print-color-adjust: exact }

/* A high-contrast theme removes backgrounds, unless they're in its own colors. The results table's
   bars keep ours, since it has none for the three sides. */
@media (forced-colors: active) {
  .scale label:has(:checked) { forced-color-adjust: none; border-color: Highlight; outline-color: CanvasText; background: Highlight; color: HighlightText }
  .sections a[aria-current] { border-color: Highlight; color: HighlightText }
  .histogram .bar { background: CanvasText }
  .split-bar, .legend span::before { forced-color-adjust: none }
}

/* The panel */
.group-choice { width: 100%; text-overflow: ellipsis }
.group-sizes dt, .fixed-group, .my-group { overflow-wrap: anywhere }
.seat-buttons { display: flex; justify-content: end; gap: .25rem }

/* The report. Its table's headings wrap, so that every column fits. */
.rounds th, .rounds th * { white-space: normal }
.rounds th button { height: auto; text-align: end }
.attendance { max-width: 44rem }
.group-counts { overflow-wrap: anywhere }

@media print {
  .rounds :is(th, td), .rounds th * { font-size: .75rem }
  .rounds th svg { display: none }
  .screen-only, .sections, .shell > header { display: none }
  .findings li { break-inside: avoid }
}

/* Signing in */
.doorway { max-width: 28rem; padding-top: 12vh }
.doorway .brand { display: flex; gap: .5rem; align-items: center; justify-content: center; color: var(--primary-text); font: 600 1.5rem var(--serif); text-decoration: none }
.sign-in { width: 100%; max-width: 24rem; margin-inline: auto }
.signed-out { visibility: hidden }
.sign-in-again { width: 26rem; border: 0; background: none; box-shadow: none }
.sign-in-again[open] { display: grid; gap: 1rem }
.sign-in-again > .row { order: -1 }
.sign-in-again::backdrop { background: var(--background) }
