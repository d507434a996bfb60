@import "stet/look";

/* The build works out the page's colors from this one. `stet doc PAGE-PARTS.look` has the other settings, and the classes. */
@palette { color: #a15c07; gray: warm }

:root { --oil: #e5a322; --steel: light-dark(#57534e, #a8a29e) }

.sign-in { width: 100%; max-width: 24rem; margin-inline: auto }
.signed-out { visibility: hidden }
.sign-in-again { width: 26rem; border: 0; background: none; box-shadow: none }
.sign-in-again[open] { display: grid; gap: 1rem }
.sign-in-again > .row { order: -1 }
.sign-in-again::backdrop { background: var(--background) }
fieldset[name=code] { display: contents }

.doorway { max-width: 28rem; padding-top: 10vh }
.doorway > hgroup { display: grid; justify-items: center; gap: .25rem; text-align: center }
.doorway > hgroup svg { width: 3rem; height: 3rem; color: var(--primary-text) }
.app-name { font-size: 1.5rem; font-weight: 700; color: var(--foreground) }
.brand { white-space: normal; line-height: 1.15 }
.account-link { color: inherit; text-decoration: none; flex-wrap: nowrap }
.columns { --column-width: 20rem; align-items: start }
h1 .badge { letter-spacing: normal }
.short-form { max-width: 32rem }
.form-dialog { width: 28rem }
.form-dialog > h2 { margin-bottom: 1rem }
.weekdays { display: grid; grid-template-columns: repeat(auto-fill, minmax(7.5rem, 1fr)); gap: .25rem .5rem }
.hint { display: block; margin-top: .25rem; color: var(--muted-foreground) }

.whereabouts { display: flex; flex-wrap: wrap; gap: .25rem 1.25rem; padding: 0; list-style: none; color: var(--muted-foreground) }
.whereabouts li { display: flex; gap: .4rem; margin: 0; overflow-wrap: anywhere }
.closed-days { display: flex; gap: .4rem; color: var(--muted-foreground) }
:is(.whereabouts, .closed-days) svg { flex: none; margin-top: .2em }

.cards { display: grid; grid-template-columns: repeat(auto-fill, minmax(min(20rem, 100%), 1fr)); gap: 1rem; padding: 0; list-style: none }
.figures { display: flex; flex-wrap: wrap; align-items: center; justify-content: center; gap: 1rem 2.5rem }
.figures > .stats { flex: 1 1 18rem; margin: 0 }
.stats > div { padding-top: 0; border-top: 0 }
.drum-name { display: grid }
.drum-name a { color: inherit; font-weight: 550; text-decoration: none }
.drum-name a:hover { text-decoration: underline }
.drum-name small { color: var(--muted-foreground); font-weight: 400 }
.level-picker { --drum-width: 6.5rem; display: grid; justify-items: center; gap: .75rem }
.level-picker :is(input, .segmented) { width: 100% }
.level-picker .segmented button { flex: auto; min-height: 2.5rem }
.numbered { display: flex; align-items: center; gap: .75rem }
.place { display: grid; flex: none; place-items: center; width: 1.75rem; height: 1.75rem; border-radius: 50%; background: var(--oil); color: #422006; font-size: .8rem; font-weight: 650 }
.stop { display: grid; gap: .75rem; align-content: space-between; margin: 0; overflow-wrap: anywhere }
.stop .whereabouts { display: grid }
.stop hgroup p { margin: 0 }
.also-here { margin: 0; font-weight: 550 }
.stop.settled { background: var(--muted) }
.stop .status { white-space: normal }
.cards h3 a { color: inherit; text-decoration: none }
.cards h3 a:hover { text-decoration: underline }

@media (width < 48rem) {
  .stats dt + dd { font-size: 1.25rem }

  /* On a phone the nav is at the bottom, where a toast would cover it. */
  .toasts { --toasts-inset: auto 1rem 5rem auto }
}
