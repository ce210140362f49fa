@import "stet/look";

/* The build works out the page's colors from this one. `stet doc PAGE-PARTS.look` has the other settings, and the classes. */
@palette { color: #c2410c; gray: warm }

.account { display: flex; align-items: center; gap: 0.5rem; color: inherit; text-decoration: none }
.field { display: grid; gap: 0.25rem; align-content: start }
.car-row { display: grid; grid-template-columns: 1fr auto; gap: 0.5rem; align-items: end }
.fields { display: grid; grid-template-columns: repeat(auto-fit, minmax(min(100%, 10rem), 1fr)); gap: 1rem; max-width: 46rem }
.line { display: block }
.tight { --gap: 0.25rem }
.stats .names { font-size: 1.15rem }
.reminders { --gap: 0.5rem }
.reminders:empty { display: none }
.alert, .notice p, form.full { max-width: none }
.notice { display: flex; flex-wrap: wrap; align-items: center; gap: 0.5rem 1rem }
.notice > :is(p, div) { flex: 1 1 16rem; margin: 0 }
@media print { .no-print { display: none !important } }

/* The screens before the door have a barricade's stripes along the top. */
.doorstep {
  display: grid; grid-template-columns: repeat(auto-fit, minmax(min(100%, 18rem), 24rem));
  gap: 2rem 5rem; place-content: center; align-items: center; min-height: 100dvh; padding: 2.5rem 1rem;
  background: repeating-linear-gradient(-45deg, var(--primary) 0 18px, var(--card) 18px 36px) top / 100% 14px no-repeat;
}
.doorstep > hgroup { display: grid; gap: 0.75rem }
.doorstep > hgroup svg { width: 3.5rem; height: 3.5rem; color: var(--primary) }
.doorstep h1 { font-size: 2.25rem; line-height: 1.1 }

.signed-out { visibility: hidden }
.sign-in-again { width: 26rem; border: 0; background: none; box-shadow: none }
.sign-in-again[open] { display: grid; gap: 1rem }
.sign-in-again > .row { order: -1 }
.sign-in-again::backdrop { background: var(--background) }
fieldset[name=code] { display: contents }
