@import "stet/look";

/* The page is blue, so that red can always mean a fault, and amber a repair. */
@palette { color: #1f5f9e }

:root {
  --counted: light-dark(#4a86c2, #4f8cc9);
  --busiest: light-dark(#12385f, #b5dafc);
  --fullest: light-dark(#dbe8f5, #263a4f);
  --added: light-dark(#f5b83d, #e0a52e);
}

.account { display: flex; gap: 0.5rem; align-items: center; color: inherit; text-decoration: none }
/* A planner's links leave no room for their name on a tablet. */
@media (max-width: 64rem) {
  .account-name { display: none }
}

.brand { white-space: nowrap }
.alert { max-width: none }
.short-form { max-width: 32rem }
.full-form { max-width: none }
.stop-list { min-height: 12rem }

.cards {
  display: grid;
  grid-template-columns: repeat(auto-fill, minmax(min(19rem, 100%), 1fr));
  gap: 1rem;
  align-items: start;
}

/* Something that a person wrote. */
.remark, .returned { white-space: pre-line; overflow-wrap: anywhere }
.remark { margin: 0.25rem 0 0; padding: 0.4rem 0.6rem; border: 0; border-radius: var(--radius); background: var(--muted) }

.card > .stats { display: grid; grid-template-columns: repeat(3, 1fr); gap: 1rem }
.card > .stats > div { padding: 0; border: 0 }
.card.stack { --gap: 0.75rem }
.card.stack > p { margin: 0 }

/* A table of figures that has to fit a phone, so its first column wraps. */
.snug td:first-child { white-space: normal }

@media (max-width: 40rem) {
  .snug :is(td, th) { padding-inline: 0.3rem }
}

.legend { display: flex; flex-wrap: wrap; gap: 0.25rem 1.25rem; margin: 0; padding: 0; list-style: none }
.legend li { display: flex; gap: 0.4rem; align-items: center; margin: 0; color: var(--muted-foreground); font-size: 0.8125rem }
.legend li::before { content: ""; width: 0.75rem; height: 0.75rem; border-radius: 2px; background: var(--swatch) }
.legend .counted { --swatch: var(--counted) }
.legend .busiest { --swatch: var(--busiest) }
.legend .fullest { --swatch: var(--fullest) }
.legend .fault { --swatch: var(--destructive) }
.legend .added { --swatch: var(--added) }

.sign-in { width: 100%; max-width: 24rem; margin-inline: auto }
.signed-out { visibility: hidden }
.sign-in-again { width: 26rem; border: 0; background: none; box-shadow: none }
.sign-in-again[open] { display: grid; gap: 1rem }
.sign-in-again > .row { order: -1 }
.sign-in-again::backdrop { background: var(--background) }
fieldset[name=code] { display: contents }
