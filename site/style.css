@import "stet/look";

@palette { color: #8a5423; gray: warm }

:root {
  --font-heading: "Iowan Old Style", "Palatino Linotype", Palatino, Charter, Georgia, serif;
  --background: light-dark(#faf6ee, #181511);
  --card: light-dark(#ffffff, #211d18);
  --font-size: 0.9375rem;
  --radius: 0.625rem;

  /* Wet wood is blue, and turns through amber to green as it settles. */
  --wet: light-dark(#2b6a94, #7fb8de);
  --nearly: light-dark(#cf8a0c, #e6b84f);
  --dry: light-dark(#3d7029, #96cc7a);
}

.flow > section { border-top: 1px solid var(--border) }
.empty { border: 1px dashed var(--input); border-radius: var(--radius) }
h1, hgroup { overflow-wrap: anywhere }
dialog p { white-space: pre-line }

.tag-notices { --gap: 0.5rem; margin-bottom: 1.25rem; outline: 0; scroll-margin-top: 5rem }
.tag-notices .alert { display: flex; align-items: center; justify-content: space-between; gap: 0.75rem }

.refusal { padding: 9vh 1rem; text-align: center }
.porch { padding-top: 9vh }
.sign-in > svg { place-self: center }
.sign-in hgroup { text-align: center }
.sign-in { width: 100%; max-width: 24rem; margin-inline: auto }
.signed-out { visibility: hidden }
.sign-in-again { width: 26rem; border: 0; background: none; box-shadow: none }
.sign-in-again[open] { display: grid; gap: 1rem }
.sign-in-again > .row { order: -1 }
.sign-in-again::backdrop { background: var(--background) }

.field-row { display: grid; grid-template-columns: repeat(auto-fit, minmax(7rem, 1fr)); gap: 0.75rem; align-items: start }
.lines { gap: 0.4rem }
.lines .line { display: grid; grid-template-columns: 6.5rem 1fr 1fr; gap: 0.25rem 0.75rem; align-items: center; min-height: 2.25rem }
.lines .line > * { min-width: 0; margin: 0 }
.lines .field-error { order: 1; grid-column: 1 / -1 }
.preview { margin-top: 0.5rem; font-weight: 600; color: var(--dry) }
.settings input { width: 100% }
.settings { max-width: 34rem }

/* The look cuts a list's lines short, and these end in whether someone can get in. */
.people li > div, .people small { white-space: normal; overflow-wrap: anywhere }

/* Each stage sets a tone, which badges, verdicts and drawings are painted in. */
.stage-unweighed { --tone: var(--muted-foreground) }
.stage-drying { --tone: var(--wet) }
.stage-nearly_dry { --tone: var(--nearly) }
.stage-dry { --tone: var(--dry) }
.stage-green { --tone: light-dark(#14857c, #5fcabf) }
.stage-built { --tone: light-dark(#8a5423, #d9a066) }
.badge.stage {
  color: color-mix(in srgb, var(--tone) 58%, var(--foreground));
  background: color-mix(in srgb, var(--tone) 18%, var(--card));
}

.verdict {
  display: flex; flex-wrap: wrap; align-items: center; gap: 0.75rem 1rem; padding: 1rem 1.25rem;
  background: color-mix(in srgb, var(--tone) 6%, var(--card));
  border: 1px solid color-mix(in srgb, var(--tone) 40%, var(--card)); border-radius: var(--radius);
}
.verdict > p { flex: 1 1 16rem; margin: 0; font-size: 1.05rem }
.note { white-space: pre-line; font-style: italic; color: var(--muted-foreground); overflow-wrap: anywhere }

/* A bundle's number looks like the paper tag that's tied to it. */
.tag {
  display: inline-block; margin-inline-end: 0.2em; padding: 0.15em 0.55em 0.15em 1.15em; vertical-align: 0.1em;
  font: 600 max(0.55em, 0.75rem) / 1.5 var(--font-sans); letter-spacing: 0; white-space: nowrap; color: #4a3415;
  background: radial-gradient(circle at 0.62em 50%, #8a6a3a 0.13em, #ecd9ae 0.17em);
  clip-path: polygon(0.55em 0, 100% 0, 100% 100%, 0.55em 100%, 0 70%, 0 30%);
}
.bundle-name { color: inherit; font-weight: 600; text-decoration: none }
.bundle-name:hover { color: var(--primary-text) }

.picker input { width: 100% }
.picker [role=option] { padding-block: 0.4rem; white-space: normal; overflow-wrap: anywhere }
.picker [role=option] small { display: block }

.weighing-form { display: flex; flex-flow: row wrap; align-items: start; gap: 0.5rem }
.weighing-form fieldset { display: contents }
.weighing-form .input { width: 7rem; margin: 0 }
.weighing-form [type=date] { width: 10rem }

/* A message goes on a line of its own, without making the form wider. */
.weighing-form :is(.field-error, .form-error) { order: 1; width: 0; min-width: 100% }

@media (max-width: 30rem) {
  .verdict { padding-inline: 0.75rem }
  .weighing-form .input { width: 6.5rem }
  .weighing-form [type=date] { width: 9rem }
}

.weighing-log td.marks { white-space: normal; color: var(--muted-foreground) }

/* On a phone, a day's marks go on a line of their own under it. */
@media (max-width: 40rem) {
  .weighing-log :is(table, thead, tbody) { display: block }
  .weighing-log tr { display: grid; grid-template-columns: 4fr 3fr 3fr 2.5rem; align-items: center; border-bottom: 1px solid var(--border) }
  .weighing-log :is(th, td) { width: auto; min-width: 0; height: auto; padding-block: 0.35rem; border: 0; box-shadow: none }
  .weighing-log td.marks { order: 1; grid-column: 1 / -1; padding: 0 0 0.6rem; font-size: 0.875em }
  .weighing-log :is(th:nth-child(4), td.marks:empty) { display: none }
}

.chair-cards { display: grid; grid-template-columns: repeat(auto-fill, minmax(min(19rem, 100%), 1fr)); gap: 1rem; margin: 0; padding: 0; list-style: none }
.chair-card { position: relative; display: flex; align-items: center; gap: 1.25rem; margin: 0; padding: 1rem 1.25rem }
.chair-card:hover { border-color: var(--primary) }
.chair-card > div { display: grid; justify-items: start; gap: 0.35rem; min-width: 0; overflow-wrap: anywhere }
.chair-card h3 { margin: 0; font: 600 1.2rem / 1.2 var(--font-heading) }
.chair-card h3 a { color: inherit; text-decoration: none }

/* The whole card leads to the chair, apart from the link to the bundle that's holding it up. */
.chair-card h3 a::after { content: ""; position: absolute; inset: 0 }
.readiness a { position: relative }

.workbench { display: flex; flex-wrap: wrap; align-items: start; gap: 2rem }
.workbench > .stack { flex: 3 1 28rem; min-width: 0; gap: 2rem }
.portrait { --drawing-width: 12rem; flex: 1 1 17rem; display: grid; justify-items: center; gap: 0.75rem; text-align: center; overflow-wrap: anywhere }
.joining { text-align: start }
.joining h2 { outline: 0 }
.joining h3 { margin: 0 0 0.25rem; font-size: 1rem }
.joining ul { display: grid; gap: 0.25rem; margin: 0; padding-inline-start: 1.25rem }
.joining .warnings h3 { color: color-mix(in srgb, var(--nearly) 58%, var(--foreground)) }
.under-way { --drawing-width: 4.5rem; flex: 1 1 17rem }
.panel { display: grid; grid-template-columns: minmax(0, 1fr); gap: 0.75rem }
.panel > h2 { margin: 0 }

.bundle-rows { margin: 0; padding: 0; list-style: none; background: var(--card); border: 1px solid var(--border); border-radius: var(--radius) }
.bundle-rows:not(:has(li)) { display: none }
.bundle-rows > li { display: flex; flex-wrap: wrap; align-items: center; gap: 0.5rem 0.9rem; padding: 0.8rem 1rem }
.bundle-rows > li + li { border-top: 1px solid var(--border) }
.bundle-rows .about { flex: 1 1 13rem; display: grid; gap: 0.15rem; overflow-wrap: anywhere }
.bundle-rows .badge { min-width: 5.75rem; justify-content: center }
.bundle-rows .badge + :not(.badge) { margin-inline-start: auto }
.remark { color: var(--foreground) }
.bundle-rows .warning { font-weight: 600; white-space: normal }
