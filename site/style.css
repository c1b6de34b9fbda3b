@import "stet/look";

@palette { color: #1f5f4f; gray: warm }

:root {
  --font-heading: "Iowan Old Style", "Palatino Linotype", Charter, Georgia, serif;
  --font-size: 15px;
  --radius: 10px;
  --tint: color-mix(in oklab, var(--primary) 7%, var(--card));
}

/* The frame */
.whoami { justify-content: space-between }
.whoami a { display: flex; align-items: center; gap: .5rem; min-width: 0; color: inherit; text-decoration: none }
.whoami .wide-only { overflow: hidden; text-overflow: ellipsis }
.count { background: var(--primary); color: var(--primary-foreground) }
.stats { grid-template-columns: repeat(5, 1fr); column-gap: 1rem; margin-bottom: 1rem }
.stats > div { display: grid; align-content: space-between }
.with-aside { display: grid; grid-template-columns: minmax(0, 1fr) 19rem; gap: 2rem; align-items: start }
.later { margin-top: 1.25rem }
.hint { display: block; margin-top: .35rem; color: var(--muted-foreground) }

/* People, and whether they can be asked */
.name-tag { display: flex; align-items: center; gap: .7rem; min-width: 0 }
.name-tag > div { display: grid; min-width: 0; overflow-wrap: anywhere }
.name-tag small, .meter small, .opening small { color: var(--muted-foreground) }
.topics, .dots { display: flex; flex-wrap: wrap; gap: .3rem }
.meter, .opening { display: grid; gap: .2rem; justify-items: start }
td > .topics, td > .meter { padding-block: .3rem }
.opening { min-width: 9.5rem }
.opening small { margin-inline-start: .85rem }
.dots { max-width: 10.5rem }
.dot { width: .75rem; height: .75rem; border: 1.5px solid var(--primary-text); border-radius: 50% }
.dot.used { background: var(--primary-text) }
.expected { display: block; margin-inline-start: .85rem; color: var(--muted-foreground) }
.status.closed { color: var(--muted-foreground) }

/* A proposal */
.proposal { --gap: 1.1rem; overflow-wrap: anywhere }
.proposal > :not(dialog), .proposal footer p { margin-block: 0 }
.proposal > footer { justify-content: start; padding: 0 }
.proposal hgroup p { display: flex; flex-wrap: wrap; align-items: center; gap: .3rem .6rem }
.proposal h3 { margin-bottom: .4rem; font: 600 1.3rem/1.25 var(--font-heading) }
.pair {
  display: grid; grid-template-columns: 1fr auto 1fr; gap: 1.25rem; align-items: center;
  padding: 1rem; border-radius: var(--radius); background: var(--tint);
}
.pair > svg { color: var(--primary-text) }
.caption { display: block; margin-bottom: .4rem; color: var(--primary-text); font-weight: 600 }
.reason { font-size: 1.05rem; line-height: 1.55; white-space: pre-wrap }
.note { padding: .6rem .8rem; border-radius: var(--radius); background: var(--muted); white-space: pre-wrap }
.assurance { display: flex; align-items: center; gap: .4rem; color: var(--muted-foreground); font-size: .85rem }
.hello { background: var(--tint); overflow-wrap: anywhere }
.earlier a { display: flex; flex: 1; flex-wrap: wrap; align-items: center; justify-content: space-between; gap: .5rem 1rem }

/* What has passed between two people */
.history { display: grid; grid-template-columns: minmax(0, 1fr); gap: .5rem; overflow-wrap: anywhere }
.history > * { margin-block: 0 }
.history h2 { font-size: 1.1rem }
.history a { display: flex; flex: 1; flex-wrap: wrap; align-items: center; justify-content: space-between; gap: .25rem 1rem }
.history a > div { flex: 1 1 14rem }
.history a > svg { width: 1rem; height: 1rem; color: var(--muted-foreground) }

/* A proposal's steps */
.timeline { display: grid; margin: 0; padding: 0; list-style: none; overflow-wrap: anywhere }
.timeline li { position: relative; display: grid; gap: .15rem; margin: 0; padding-block-end: 1.1rem; padding-inline-start: 1.6rem }
.timeline li:last-child { padding-block-end: 0 }
.timeline li::before {
  content: ""; position: absolute; inset-inline-start: 0; top: .3rem; width: .8rem; height: .8rem;
  border-radius: 50%; background: var(--primary-text);
}
.timeline li:not(:last-child)::after {
  content: ""; position: absolute; inset-block: 1.3rem -.1rem; inset-inline-start: calc(.4rem - 1px);
  width: 2px; background: var(--border);
}
.timeline .step-stopped::before { background: var(--muted-foreground) }
.timeline .step-waiting::before { border: 2px solid var(--warning); background: none }
.timeline small { color: var(--muted-foreground) }

/* Forms */
.preferences { max-width: 46rem }
.propose { max-width: none }
.propose [role=combobox] { width: 100% }
.propose [role=option] { contain: inline-size; padding-block: .3rem }  /* It wraps to the field's width. */
label[for] { margin-bottom: .4rem }
#limit { width: 6rem }
.chip > .plain { flex: 0 1 auto; min-width: 0; white-space: normal; overflow-wrap: anywhere; text-align: start }
.giver-details {
  display: flex; flex-wrap: wrap; align-items: center; justify-content: space-between; gap: 1rem;
  padding: 1rem; border-radius: var(--radius); background: var(--tint);
}
.topic-choices { display: flex; flex-wrap: wrap; gap: .5rem }
.topic-choices label { padding: .45rem .8rem; border: 1px solid var(--border); border-radius: 2rem; cursor: pointer }
.topic-choices label:has(:checked) { border-color: var(--primary-text); background: var(--tint) }
.invitation { display: grid; grid-template-columns: repeat(auto-fit, minmax(11rem, 1fr)); align-items: end; max-width: none }
.invitation button { align-self: end }

/* Signing in */
.welcome {
  display: grid; grid-template-columns: 1fr 24rem; gap: 2rem 5rem; align-content: center;
  max-width: 64rem; min-height: 100dvh; margin-inline: auto; padding: 2rem 1.25rem;
}
.welcome h1 { margin-top: 1rem; font-size: clamp(2rem, 5vw, 3rem); line-height: 1.1 }
.welcome .timeline { font-size: 1.1rem }
.welcome .sign-in { grid-row: span 2; align-self: center }
.wordmark { display: flex; align-items: center; gap: .5rem; color: var(--primary-text); font-size: 1.15rem; font-weight: 600 }
.sign-in { width: 100%; max-width: 24rem; margin-inline: auto }
.sign-in button { width: 100% }
.signed-out { visibility: hidden }
.sign-in-again { width: 26rem; border: 0; background: none; box-shadow: none }
.sign-in-again[open] { display: grid; gap: 1rem }
.sign-in-again > .row { order: -1 }
.sign-in-again::backdrop { background: var(--background) }

@media (width < 68rem) {
  .with-aside { grid-template-columns: minmax(0, 1fr) }
  .comes-first { order: -1 }
}

@media (width < 54rem) {
  .welcome { grid-template-columns: minmax(0, 24rem); justify-content: center }
}

/* Long words. At every width, whatever can hold a name or a topic wraps, and a word that doesn't fit
   is broken. So none can widen a screen, a table or what opens over them. */
.propose, dialog, #notices { overflow-wrap: anywhere }
main :is(h1, .badge, .status), .history small, .propose :is(label, [role=option], footer button) {
  max-width: 100%; height: auto; white-space: normal; overflow-wrap: anywhere;
}

/* The one exception for a badge: in a wide table it stays on one line, up to a fifth of the width. */
@container (width > 48rem) {
  .in-pane .badge { width: max-content; max-width: 19cqw }
}

/* A table's rows are cards here, and a word may take all of one's width before it's broken. */
@container (width <= 48rem) {
  .directory td:has(> .topics) { flex-basis: 100% }
  .directory td:has(> .name-tag) { min-width: auto; max-width: 100% }
  .directory .name-tag { flex-wrap: wrap }
  .directory .name-tag > div { flex: 1; grid-template-columns: 100%; min-width: auto; max-width: 100%; overflow-wrap: break-word }
}

@media (width < 40rem) {
  .assurance { width: 100% }
  .pair { grid-template-columns: 1fr; gap: .9rem }
  .pair > svg { display: none }
  .propose footer button { flex-basis: 100% }

  /* Proposals has a row each for its title and button, its totals, and its search and filter. */
  .board-header { display: grid; grid-template-columns: 1fr auto; gap: .25rem; align-items: center }
  .board-header hgroup { display: contents }
  .board-header p { grid-area: 2 / span 2 }
  .stats { gap: 0 .6rem; margin-block: .75rem }
  .stats > div { gap: 0; padding-block: .4rem 0 }
  .stats dt { font-size: .8rem; line-height: 1.2 }
  .stats dd { font-size: 1.3rem }
  .stats + .table-layout { gap: .25rem; margin-top: 0 }
  .stats + .table-layout .table-toolbar > * { flex: none }
  .stats + .table-layout .table-toolbar > input { flex: 1; width: 0; min-width: 6rem }
}
