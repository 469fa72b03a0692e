@import "stet/look";

/* The color of a glazed storage jar. The build works out the rest from it, for light and dark. */
@palette { color: #1f5f8b; gray: warm }

/* Many blind people have some sight, so text is large and the focus is hard to miss. */
:root {
  --font-size: 1.0625rem;
  --font-heading: "Iowan Old Style", "Palatino Linotype", Palatino, Georgia, serif;
  --spacing: 4.5px;
  --wood: light-dark(#b98a57, #7a5a38);
}

:focus-visible { outline-width: 3px }
[tabindex="-1"]:focus { outline: none }

/* With display: none, these couldn't take the focus when their last row goes, or be announced. */
:is(.news, .keeps-focus, .shelves, .list):empty { position: absolute; opacity: 0 }
main.flow { max-width: 58rem; overflow-wrap: anywhere }
.account-link { max-width: min(14rem, 22vw); overflow: hidden; text-overflow: ellipsis; white-space: nowrap }
main :is(.small, .primary) { height: auto; max-width: 100%; white-space: normal }
h1 { font-size: 2rem }
h2 { font-size: 1.375rem }
h3 { font-size: 1.125rem }
form.card > :is(h2, p) { margin: 0 }
.group h2 { font-size: 1.125rem }

/* Signing in */

.welcome {
  display: grid;
  grid-template-columns: repeat(auto-fit, minmax(min(100%, 20rem), 1fr));
  place-content: center;
  align-items: center;
  gap: 2rem 3rem;
  max-width: 60rem;
  min-height: 100dvh;
  margin-inline: auto;
  padding: 1.5rem;
}

.welcome h1 { font-size: clamp(2rem, 6vw, 3rem); line-height: 1.1 }
.welcome .shelves { margin: 0 }
.welcome .shelves .jars { grid-template-columns: repeat(4, 1fr) }
.welcome blockquote { margin: 0; padding: 0; font-style: italic }
.lead { font-size: 1.25rem }
.sign-in { width: 100%; max-width: 24rem; margin-inline: auto }
.signed-out { visibility: hidden }
.sign-in-again { width: 26rem; border: 0; background: none; box-shadow: none }
.sign-in-again[open] { display: grid; gap: 1rem }
.sign-in-again > .row { order: -1 }
.sign-in-again::backdrop { background: var(--background) }
fieldset[name=code] { display: contents }

/* Shelves */

.finder { display: grid; grid-template-columns: minmax(0, 22rem) auto; justify-content: start; align-items: end; gap: 0.5rem }
.finder button { align-self: end }
.finder p { grid-column: 1 / -1; font-weight: 600 }

.shelves { display: grid; gap: 2rem; margin-bottom: 2rem }
.shelf { display: grid; gap: 0.75rem; min-width: 0 }
.shelf > header { display: flex; flex-wrap: wrap; align-items: center; gap: 0.25rem }
.shelf h2, .shelf h3 { margin-inline-end: auto; overflow-wrap: anywhere }

/* A shelf is one row. Each jar brings its own piece of the plank, and the list finishes it. */
.shelves .jars {
  display: grid;
  grid-auto-flow: column;
  grid-auto-columns: max(11.75%, 6.125rem);
  gap: 0;
  min-height: 2.5rem;
  margin: 0;
  padding: 0;
  border-radius: 0;
  box-shadow: inset 0 -0.5rem var(--wood);
  list-style: none;
}

.shelves .jars > li {
  position: relative;
  display: grid;
  align-items: end;
  margin: 0;
  padding: 0 0.25rem;
  border: 0;
  border-bottom: 0.5rem solid var(--wood);
  border-radius: 0;
  background: none;
}

/* A long one scrolls. Part of a jar shows that there's more, on a phone too, either way up. */
.shelf .jars { padding-top: 0.375rem; overflow-x: auto; scroll-padding-inline: 2rem }

@media (max-width: 40rem), (max-height: 30rem) {
  .shelf .jars { grid-auto-columns: min(29%, 7.5rem) }
}

/* The handle that a visitor drags a jar by. */
.shelves .jars > li > button:not(.jar) { position: absolute; z-index: 1; inset: auto 0 0; margin-inline: auto; rotate: 90deg }
.board .jar { padding-bottom: 1.75rem }

.jar {
  --edge: var(--input);
  position: relative;
  display: flex;
  flex-direction: column;
  align-items: center;
  justify-content: start;
  gap: 0.125rem;
  width: 100%;
  height: auto;
  min-height: 6rem;
  margin-top: 0.625rem;
  padding: 0.5rem 0.25rem;
  border: 2px solid var(--edge);
  border-radius: 1rem 1rem 0.5rem 0.5rem;
  background: var(--card);
  line-height: 1.15;
  text-align: center;
  white-space: normal;
}

/* The lid. */
.jar::before {
  content: "";
  position: absolute;
  inset: -0.625rem 0.875rem 100%;
  border-radius: 0.25rem 0.25rem 0 0;
  background: var(--edge);
}

button.jar:hover { background: var(--selected) }
.jar-position { color: var(--muted-foreground); font-size: 0.875rem; font-variant-numeric: tabular-nums }
.jar-name { font-size: 0.9375rem; font-weight: 600; overflow-wrap: anywhere }
.jar small { color: inherit; font-size: 0.75rem }
.jar.is-empty { border-style: dashed }
.jar.is-changed { --edge: var(--warning-mark); background: var(--warning-soft) }
.jar.is-mix-up { --edge: var(--destructive); background: var(--destructive-soft) }

/* Visits */

.list:empty:not([tabindex]) { display: none }
.host { font-family: var(--font-heading); font-size: 1.375rem }

/* Reporting a change */

dialog.change { width: 30rem }
dialog.change[open] { display: grid; grid-template-columns: minmax(0, 1fr); gap: 0.75rem }
dialog.change > header { display: flex; align-items: center; justify-content: space-between; gap: 0.5rem; overflow-wrap: anywhere }
dialog.change > :is(form, .stack) { gap: 0.75rem; padding-top: 0.75rem; border-top: 1px solid var(--border) }
dialog.change .sentences { font-size: 1rem }
dialog.change > * { margin: 0 }

/* Putting things back */

#put-back { scroll-margin-top: 5rem }
.steps { display: grid; gap: 0.75rem; padding-inline-start: 2rem }
.steps p { margin: 0 }
.steps button { margin-top: 0.5rem }
.request { font-weight: 600 }
.request p { margin: 0 }
.to-steps, :not(dialog) > .put-back { font-size: 1.125rem }

/* The report. Color only repeats what the words say. */

.summary { display: grid; gap: 0.25rem; font-size: 1.25rem }
.summary p, .sentences p, .by-shelf > div > * { margin: 0 }
.summary .outcome { color: var(--success); font-weight: 600 }

main .notice {
  --edge: var(--primary-text);
  display: grid;
  justify-items: start;
  gap: 0.75rem;
  padding: 1rem 1.25rem;
  border: 0;
  border-inline-start: 0.375rem solid var(--edge);
  border-radius: var(--radius);
  background: var(--selected);
}

main .notice > * { margin: 0 }
main .notice h2 { display: flex; align-items: center; gap: 0.5rem }
main .notice h2 svg { flex: none; color: var(--edge) }
main .notice.mix-ups { --edge: var(--destructive); background: var(--destructive-soft) }
main .notice.visitors { --edge: var(--warning); background: var(--warning-soft) }

.sentences { display: grid; gap: 0.5rem; width: 100%; margin: 0; padding: 0; list-style: none; font-size: 1.125rem; overflow-wrap: anywhere }
.mix-ups .sentences { gap: 0.875rem }
:is(.visitors, .unknown) li { display: flex; flex-wrap: wrap; align-items: center; justify-content: space-between; gap: 0.25rem 1rem }
.by-shelf > div { display: grid; gap: 0.5rem; margin-block: 1.25rem 1.75rem; padding-inline-start: 1.25rem; border-inline-start: 0.375rem solid var(--wood) }
.accept { display: flex; flex-wrap: wrap; align-items: center; gap: 0.5rem 1rem }
main .notice.visit.is-open { --edge: var(--warning); background: var(--warning-soft) }
.reported { display: grid; gap: 0.5rem; padding-inline-start: 1.5rem }

/* The check-out's buttons stay in sight however long its list is. */
dialog.change > .row { position: sticky; bottom: 0; padding-top: 0.75rem; background: var(--popover); box-shadow: 0 2rem 0 var(--popover) }
