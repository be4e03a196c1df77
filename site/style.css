@import "stet/look";

@palette { color: #2f5d50; gray: warm }

:root {
  --font-heading: "Iowan Old Style", "Palatino Linotype", Palatino, Georgia, "Liberation Serif", serif;
  --list-height: min(27rem, 75vh);
  --radius: 6px;
  --gutter: max(1rem, 3vw, (100vw - 84rem) / 2);
  --paper: light-dark(#faf6ec, #141210);
  --background: var(--paper);

  /* Each rhythm is bound in its own color of cloth. */
  --weekly: #41699b;
  --fortnightly: #2f7c88;
  --monthly: #3d7560;
  --bimonthly: #6f7434;
  --quarterly: #7d5286;

  --lost: light-dark(#cf3f27, #ff8266);
  --paused: light-dark(#b3a78f, #6b6151);
  --unprinted: light-dark(#4b5569, #a9b4c8);
  --mistaken: #f2bb3c;
}

h2, dialog h2 { font: bold 1.3rem/1.3 var(--font-heading) }
main { padding-bottom: 4rem }
main > :is(section, header, aside) { padding-inline: var(--gutter) }
[role="tablist"] { flex-wrap: wrap }
[role="tabpanel"] { --gap: 0.5rem; padding-top: 0.75rem }
.long-list { max-height: var(--list-height) }

/* The page would run on below the notice, for sheet after sheet. */
@media print {
  main:has(.notice), main > :has(.notice) { padding: 0 }
  main :not(:has(.notice), .notice, .notice *):where(main:has(.notice) *) { display: none }
}

.weekly { --cloth: var(--weekly) }
.fortnightly { --cloth: var(--fortnightly) }
.monthly { --cloth: var(--monthly) }
.bimonthly { --cloth: var(--bimonthly) }
.quarterly { --cloth: var(--quarterly) }
