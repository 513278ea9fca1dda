@import "stet/look";

/* The colors are beech forest, with a track marker's orange for whatever needs attention. */
@palette { color: #23684a; gray: warm }

:root {
  --font-heading: Charter, "Bitstream Charter", "Iowan Old Style", Cambria, Georgia, serif;
  --font-size: 1rem;
  --inset: clamp(1rem, 3vw, 1.75rem);
  --marker: #f26a1b;
}

.brand { display: inline-flex; align-items: center; gap: .5rem; color: inherit; text-decoration: none }
.brand { font: 700 1.25rem var(--font-heading) }
main > .alert { max-width: none }
.toast { overflow-wrap: anywhere }
.columns > form { align-self: start }
.phone { white-space: nowrap; font-variant-numeric: tabular-nums }
.person { display: inline-flex; align-items: center; gap: .5rem; color: inherit; text-decoration: none }
.person .wide-only { max-width: calc(100vw - 40rem); overflow: hidden; white-space: nowrap; text-overflow: ellipsis }

/* A notice */
.notice { display: block; overflow: hidden; border: 1px solid var(--border); border-radius: 1rem; background: var(--card) }
/* It hides what overflows, so its words and buttons have to wrap. */
.notice { overflow-wrap: anywhere }
:is(.news, .part) :is(button, .button, .badge, .phone) { max-width: 100%; white-space: normal }
.notice > :not(dialog), .part > * { max-width: none; margin-block: 0 }
.notice.unread { border-color: var(--marker); box-shadow: 0 0 0 3px color-mix(in srgb, var(--marker) 18%, transparent) }
.news { display: flex; flex-wrap: wrap; gap: 1.25rem 3rem; padding: var(--inset) }
.news > aside { display: grid; flex: 1 1 14rem; align-content: start; justify-items: start; gap: .6rem }
.news-text { flex: 999 1 24rem; min-width: 0 }
.news-text h2 { margin-block: 0 .25rem; font: 700 1.6rem/1.2 var(--font-heading) }
.news-text .badge { margin-bottom: .6rem }
.message { max-width: 44rem; margin-top: .9rem; font-size: 1.1rem; line-height: 1.55; white-space: pre-line }
.part { display: grid; gap: 1rem; padding: 1.1rem var(--inset); border-top: 1px solid var(--border) }
.part { background: color-mix(in srgb, var(--background) 70%, var(--card)) }
.unread .part { background: color-mix(in srgb, var(--marker) 7%, var(--card)) }
.done, .deadline { display: flex; align-items: center; gap: .45rem }
.done svg, .deadline svg { flex: none }
.done svg { color: var(--primary-text) }
.deadline { font-size: .9rem }
.tally strong { font: 700 1.6rem var(--font-heading) }
.markers { display: flex; flex-wrap: wrap; gap: .25rem }
.markers span { width: 1rem; height: .95rem; background: var(--marker); clip-path: polygon(50% 0, 100% 100%, 0 100%) }
.markers.many { gap: 2px }
.markers.many span { width: .45rem; height: .45rem }
.markers .heard { background: var(--primary-text); clip-path: circle(45%) }
.part h3 { font: 700 1.2rem var(--font-heading) }
.part textarea { min-height: 2.5rem; background: var(--card) }
.answers button, .calls button { min-height: 2.75rem }
.answers button { flex: 0 1 17rem }
.own-replies { gap: .4rem; padding-block: .8rem; font-size: .925rem }
.reply { overflow-wrap: anywhere; white-space: pre-line }
.own-replies .reply { color: var(--muted-foreground) }
.calls { display: grid; grid-template-columns: repeat(auto-fill, minmax(min(17rem, 100%), 1fr)); gap: 1rem; margin: 0; padding: 0; list-style: none }
.calls:empty { display: none }
.calls > li { display: flex; flex-direction: column; gap: .8rem; margin: 0; padding: min(1rem, 4vw); border: 1px solid var(--border); border-radius: .75rem; background: var(--card) }
.calls > li { container-type: inline-size }
.calls .person { gap: .8rem }
.calls h4 { margin: 0; font-size: 1.05rem }
.calls .phone { font-size: 1.35rem; font-weight: 600 }
.record-by { font-size: .9rem }
.last-try { display: block; color: var(--muted-foreground) }
.calls .row { margin-top: auto }
.calls .row > button:not(.icon) { flex: 1 }
/* In a narrower call, its three buttons only fit on one line if the words "No answer" wrap. */
@container (max-width: 19.25rem) { .calls .row > button.primary { flex-basis: 100% } }
/* The avatar and a number such as +64 21 555 0123 need about this much, and the number matters more. */
@container (max-width: 13rem) { .calls .avatar { display: none } }
@media (max-width: 40rem) { .answers button { flex: 1 1 100% } }
.standing-by { max-width: none; padding: 1.1rem var(--inset); border: 1px solid var(--border); border-radius: 1rem; background: var(--card) }
.standing-by.wanted { border: 2px solid var(--marker); background: color-mix(in srgb, var(--marker) 14%, var(--card)) }
.standing-by > div { flex: 999 1 18rem }
.standing-by h2 { margin-block: 0 .25rem; font: 700 1.6rem/1.2 var(--font-heading) }
.standing-by button { flex: 1 1 9rem; min-height: 2.75rem }
.quiet-board { padding-block: 3rem min(26%, 16rem); border-radius: 1rem; background: url(/ranges.svg) bottom / 100% auto no-repeat }
.posting { width: 100%; max-width: 42rem; margin-inline: auto }
.posting > h1, .posting > p { margin-block: 0 }
.posting textarea { min-height: 7rem }

/* A notice's progress */
.stats { margin-top: 1.75rem }
@media (max-width: 40rem) {
  .stats { grid-template-columns: 1fr; gap: 0; margin-top: 1rem }
  .stats > div { display: flex; flex-direction: row; align-items: baseline; justify-content: space-between; padding-block: .3rem }
  .stats dd { margin: 0; font-size: 1.25rem }
  .part .end { margin-inline-start: 0 }
  .part .row { justify-content: space-between }
  .notice-actions > * { flex-grow: 1 }
}
.callers small, .replies small { white-space: normal }
.phone-tree { max-height: 34rem }
.phone-tree svg { color: var(--primary-text) }

/* Signing in */
.welcome {
  display: grid;
  grid-template-columns: repeat(auto-fit, minmax(min(20rem, 100%), 26rem));
  place-content: center;
  align-items: center;
  gap: 2rem 5rem;
  min-height: 100dvh;
  padding: 2rem 1.25rem 10rem;
  background: url(/ranges.svg) bottom / max(100%, 50rem) auto no-repeat;
}
.welcome h1 { font-size: clamp(2rem, 4vw, 3rem); line-height: 1.1 }
.welcome h1 + p { font-size: 1.125rem; color: var(--muted-foreground) }
.signed-out { visibility: hidden }
.sign-in-again { width: 26rem; border: 0; background: none; box-shadow: none }
.sign-in-again[open] { display: grid; gap: 1rem }
.sign-in-again > .row { order: -1 }
.sign-in-again::backdrop { background: var(--background) }
