@import "stet/look";

@palette { color: #3b4a9e; gray: warm }

:root {
  --serif: "Iowan Old Style", "Palatino Linotype", Palatino, Charter, Georgia, serif;
  --font-heading: var(--serif);
}

/* Text that people wrote keeps its line breaks. */
.written { white-space: pre-line; overflow-wrap: anywhere }

/* A study's frame */
.study-header { display: grid; gap: .5rem }
.study-header h1 { overflow-wrap: anywhere }
.sections { display: flex; gap: 1.5rem; overflow-x: auto; border-bottom: 1px solid var(--border) }
.sections a { padding-block: .6rem; border-bottom: 2px solid transparent; color: var(--muted-foreground); font-weight: 500; text-decoration: none; white-space: nowrap }
.sections a:hover { color: var(--foreground) }
.sections a[aria-current] { border-color: var(--primary); color: var(--primary-text) }
.plan { max-width: 44rem }
.method { display: grid; gap: .5rem; max-width: 44rem }

.next-step { border-inline-start: 3px solid var(--primary) }

/* Statements */
.wording { font-family: var(--serif); font-size: 1.125rem; line-height: 1.45; overflow-wrap: anywhere }
.statement { display: flex; flex: 1; flex-wrap: wrap; gap: .5rem .75rem; align-items: baseline; min-width: 0 }
.statement > :is(div, form) { flex: 1 1 14rem; min-width: 0 }
.ordinal { min-width: 1.5rem; color: var(--muted-foreground); font-variant-numeric: tabular-nums }

/* The panel */
.seat-buttons { display: flex; justify-content: end; gap: .25rem }

/* Signing in */
.sign-in { width: 100%; max-width: 24rem; margin-inline: auto }
.signed-out { visibility: hidden }
.sign-in-again { width: 26rem; border: 0; background: none; box-shadow: none }
.sign-in-again[open] { display: grid; gap: 1rem }
.sign-in-again > .row { order: -1 }
.sign-in-again::backdrop { background: var(--background) }
fieldset[name=code] { display: contents }
