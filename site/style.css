@import "stet/look";

/* The frame is gray, so that it doesn't tint the shades that people judge. */
@palette { color: #0072b2; gray: neutral; buttons: ink }

p > code, button > code { padding: 0; border: 0; background: none; color: var(--muted-foreground); font-size: .8125rem }
h1, h2, h3, p { overflow-wrap: anywhere }
.logo { width: 1.5rem; height: 1.5rem }
nav .badge { border-radius: 1rem; background: var(--foreground); color: var(--background) }

/* Shades keep their exact color on paper and in a high-contrast mode. */
.patch, .drawing { forced-color-adjust: none; print-color-adjust: exact }
.patch { display: inline-block; flex: none; width: 1.125rem; height: 1.125rem; border-radius: .3rem; box-shadow: inset 0 0 0 1px #8884 }
.shade-field { display: grid; grid-template-columns: 1fr auto; gap: .5rem; align-items: start }
.shade-field [type=color] { width: 3.5rem; margin-top: 1.65rem }

/* A tile is a card whose heading's link covers all of it. */
.tile { position: relative; overflow: hidden; border: 1px solid var(--border); border-radius: .75rem; background: var(--card) }
.tile:hover { border-color: var(--muted-foreground) }
.tile h2 { font-size: 1rem }
.tile :is(h2, p) { margin: 0 }
.tile .tally { margin-top: .375rem }
.tile h2 a { color: inherit; text-decoration: none }
.tile h2 a::after { content: ""; position: absolute; inset: 0 }

.color-grid { display: grid; grid-template-columns: repeat(auto-fill, minmax(min(13rem, 40vw), 1fr)); gap: 1rem; padding: 0; list-style: none }
.color-card > .patch { display: block; width: 100%; height: 6rem; border-radius: 0; box-shadow: 0 1px #8884 }
.color-header > .patch { width: 3.75rem; height: 3.75rem; margin-inline-end: .5rem; border-radius: .75rem }
.color-header code { margin-inline-end: .5rem }
.color-card > div { display: grid; gap: .25rem; justify-items: start; padding: .75rem .875rem .875rem }
.import-form { --code-min-height: 9rem; --code-max-height: 40vh; overflow-wrap: anywhere }

.with-aside { display: grid; grid-template-columns: minmax(0, 5fr) minmax(0, 3fr); gap: 2.5rem; align-items: start }
.aside-first { grid-template-columns: minmax(0, 3fr) minmax(0, 5fr) }
@media (max-width: 52rem) { .with-aside { grid-template-columns: minmax(0, 1fr) } }

/* Standings differ in lightness and outline as well as in hue. */
.standing-cleared { background: light-dark(#e0effa, #12334a); color: light-dark(#05507e, #a9d6f5) }
.standing-unjudged, .standing-needs_second { background: none; color: var(--foreground); outline: 1px dashed var(--muted-foreground); outline-offset: -1px }
.standing-too_alike, .standing-same_shade { background: light-dark(#7a3400, #ffc58f); color: light-dark(#fff, #3b1900) }

/* Judging. */
.drawing { border-radius: .75rem; background: #fff }
.drawing svg, svg.drawing { display: block; width: 100%; height: auto }
.pair-drawing { display: grid; grid-template-columns: 1fr 1fr; gap: 1rem; padding: clamp(.75rem, 3vw, 1.5rem); border: 1px solid var(--border) }
.pair-swatches { grid-column: 1 / -1 }
.verdicts { display: grid; grid-template-columns: repeat(auto-fit, minmax(14rem, 1fr)); gap: .75rem }
.verdicts button { width: 100%; min-height: 3rem; font-size: 1rem }
.verdicts [aria-pressed=true] { background: var(--foreground); color: var(--background) }
.review { width: 100%; max-width: 42rem; margin-inline: auto }
.review .saving { opacity: .55 }
@media (min-width: 44rem) { .review .verdicts { grid-template-columns: 1fr 1fr auto } }
.opinion p { margin: 0 0 .125rem }
.opinion { display: grid; grid-template-columns: auto 1fr auto; gap: .75rem; align-items: start }

/* This notice is drawn over the queue's heading, so that it's always in view and moves no button. */
.missed { position: sticky; top: 3.75rem; z-index: 1; height: 0; margin-bottom: -1.25rem }
.missed > .alert { max-width: none; margin: 0 }
.missed:has(.alert) + hgroup { opacity: 0 }

/* Pairs. */
.tally { display: inline-flex; flex-wrap: wrap; gap: .375rem }
.named-patch { display: inline-flex; align-items: center; gap: .5rem; vertical-align: middle }
.pair-patch { display: inline-flex; flex: none; align-items: center; gap: 2px }
.pair-patch .patch { width: 2rem; height: 2.25rem }
td .pair-patch .patch { width: 1.625rem; height: 1.625rem }
.stack > .link-list { margin-top: -.5rem }
.link-list { padding: 0; list-style: none }
.link-list > li { position: relative; display: flex; align-items: center; gap: .875rem; padding: .625rem .25rem; border-top: 1px solid var(--border) }
.link-list > li:hover { background: var(--muted) }
.link-list > li > div { display: grid; flex: 1; min-width: 0; overflow-wrap: anywhere }
.link-list a { color: inherit; font-weight: 500; text-decoration: none }
.link-list a::after { content: ""; position: absolute; inset: 0 }
@media (max-width: 30rem) {
  .link-list > li { display: grid; grid-template-columns: auto 1fr; row-gap: .25rem }
  .link-list > li > :is(.badge, .tally) { grid-column: 2; justify-self: start }
}

/* Charts. */
.chart-search { width: 100%; max-width: 22rem }
.chart-grid { display: grid; grid-template-columns: repeat(auto-fill, minmax(min(17rem, 100%), 1fr)); gap: 1rem; padding: 0; list-style: none }
.chart-card { display: grid; grid-template-rows: 1fr auto }
.chart-card > div { display: grid; gap: .25rem; padding: .75rem 1rem 1rem; border-top: 1px solid var(--border) }
.chart-figure { margin: 0; padding: 1rem; border-radius: 0 }
.chart-figure figcaption { display: flex; flex-wrap: wrap; gap: .125rem .75rem; margin-top: .75rem; color: #444; font-size: .75rem; overflow-wrap: anywhere }
.chart-figure figcaption .patch { width: .7rem; height: .7rem; margin-inline-end: .3rem; border-radius: 2px; vertical-align: -1px }
.framed { overflow: hidden; border: 1px solid var(--border); border-radius: .75rem }
.color-picker { display: grid; gap: .375rem }

/* Proposals. */
.before-after { display: grid; grid-template-columns: 1fr 1fr; gap: .5rem; font-size: .8125rem }
.before-after .patch { display: block; width: 100%; height: 6rem; margin-bottom: .375rem; border-radius: .5rem }
.trial { display: grid; gap: .625rem; padding-top: .875rem; border-top: 1px solid var(--border) }
.trial-heading { display: flex; align-items: center; gap: .5rem }
.trial-heading > div { display: grid; flex: 1; min-width: 0; line-height: 1.3; overflow-wrap: anywhere }
.trial-heading .patch { width: 1.375rem; height: 1.625rem }
.shade-field:has(.sr-only) [type=color] { margin-top: 0 }
.suggestions { display: grid; grid-template-columns: repeat(4, 1fr); gap: .5rem }
.suggestions small { grid-column: 1 / -1 }
.suggestions button { display: grid; gap: .125rem; justify-content: stretch }
.suggestions .patch { width: 100%; height: 2rem }
.aside-first .alert { text-wrap: wrap }
@media (min-width: 52.01rem) and (min-height: 44rem) { .aside-first > aside:not(:has(.trial + .trial)) { position: sticky; top: 4.5rem } }
.recolorings { display: grid; grid-template-columns: repeat(auto-fill, minmax(min(14rem, 100%), 1fr)); gap: .625rem 1rem; padding: 0; list-style: none }
main > .recolorings { padding-bottom: .75rem }
.recolorings li { display: flex; align-items: center; gap: .625rem; min-width: 0 }
.recolorings li > div { display: grid; min-width: 0; line-height: 1.3; overflow-wrap: anywhere }
.recolorings code { padding: 0; border: 0; background: none; color: var(--muted-foreground); font-size: .75rem }
li > .recolorings, li > div > .recolorings { width: 100%; margin: .25rem 0; font-size: .8125rem }
li .recolorings .patch { width: 1.375rem; height: 1.625rem }
.link-list > li.several { display: flex; flex-wrap: wrap; row-gap: .375rem }
.link-list > li.several > div { flex-basis: 14rem }
.outlook { font-weight: 600 }

/* The history. */
.history { max-width: 44rem }
.history p { margin: 0 }
.history-shades { display: flex; flex-wrap: wrap; justify-content: end; gap: 2px; max-width: 35% }

/* Accounts. */
.my-name { max-width: 9rem; overflow: hidden; text-overflow: ellipsis }
.row-buttons { justify-content: end; flex-wrap: nowrap }
.settings { max-width: 36rem }
.settings footer { align-items: center }
.refusal { padding-top: 20vh }
.welcome { display: grid; grid-template-columns: repeat(auto-fit, minmax(min(20rem, 100%), 1fr)); gap: 3rem; align-content: center; align-items: center; max-width: 60rem; min-height: 90dvh; margin-inline: auto; padding: 1.5rem }
.welcome h1 { font-size: 2.75rem; line-height: 1.1 }
.welcome h1 + p { font-size: 1.125rem }
:is(.welcome, .refusal) .logo { width: 3.5rem; height: 3.5rem }
.sign-in { width: 100%; max-width: 24rem; margin-inline: auto }
.signed-out { visibility: hidden }
.sign-in-again { width: 26rem; border: 0; background: none; box-shadow: none }
.sign-in-again[open] { display: grid; gap: 1rem }
.sign-in-again > .row { order: -1 }
.sign-in-again::backdrop { background: var(--background) }
fieldset[name=code] { display: contents }
