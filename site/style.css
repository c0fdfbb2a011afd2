@import "stet/look";

@palette { color: #2f4bb5; gray: warm }

:root {
  --radius: 8px;
  --font-prose: Charter, "Iowan Old Style", Georgia, "Liberation Serif", serif;
  --font-code: ui-monospace, "SF Mono", Menlo, Consolas, "Liberation Mono", monospace;
  --desk: light-dark(#f5f2ec, #161514);
  --paper: light-dark(#fff, #201f1d);
  --background: var(--paper);
  --rule: light-dark(#e7e2d8, #35332f);
  --binding: light-dark(#2f4bb5, #a3b5ff);
  --condition: light-dark(#0a6e62, #62d3c2);
  --negation: light-dark(#b92d26, #ff9a90);
  --alternative: light-dark(#8a35ad, #dba4f5);
  --vague: light-dark(#855000, #f3c56b);
  --vague-wash: light-dark(#ffefc4, #463511);
  --own-wash: light-dark(#c9d6ff, #35448a);
  --context-wash: light-dark(#d3f1ea, #17423b);
  --inherited-wash: light-dark(#ebf0ff, #262c47);
}

/* The frame */
html, body { background: var(--desk); }
.bar, .sheet { max-width: 78rem; margin-inline: auto; padding-inline: clamp(0.75rem, 3vw, 2rem); }
.bar { display: flex; align-items: center; gap: 0.5rem; min-height: 3.5rem; }
.logo { display: flex; align-items: center; gap: 0.45rem; margin-inline-end: auto; color: var(--binding); font: italic 700 1.45rem var(--font-prose); }
.sheet, .panel { display: grid; grid-template-columns: minmax(0, 1fr); gap: 1rem; }
.sheet { padding-block: 0.25rem 4rem; }
.panel { margin: 0; padding: 0; }
h1 { font: 700 clamp(1.4rem, 3vw, 1.9rem) / 1.15 var(--font-prose); letter-spacing: -0.01em; overflow-wrap: anywhere; }
.paper { margin: 0; background: var(--paper); border: 1px solid var(--rule); border-radius: 12px; box-shadow: 0 1px 3px #0000000d; }
textarea.paste { min-height: 8rem; max-height: 45vh; background: var(--paper); font: 1.05rem / 1.45 var(--font-prose); }

.text-field { display: grid; gap: 0.75rem; justify-items: stretch; padding: 0; border: 0; text-align: start; }
.text-field.dropping { outline: 2px dashed var(--binding); outline-offset: 6px; }
dialog.text-dialog { width: min(52rem, 100vw - 1rem); max-width: none; }
.text-dialog form { max-width: none; }
.text-dialog textarea.paste { min-height: 35vh; }

/* The first screen */
.welcome { padding-top: 1.5rem; gap: 1.4rem; }
.welcome h1 { font-size: clamp(2rem, 5vw, 3.2rem); }
.welcome h1 em { color: var(--binding); }
.welcome hgroup p { max-width: 42rem; margin-top: 0.5rem; font-size: 1.1rem; }
.welcome form { max-width: none; }
.welcome .passage { grid-template-columns: minmax(0, 4fr) minmax(0, 7fr); align-items: center; border: 0; }
.welcome .original { display: block; padding-inline-start: 0.5rem; }
.welcome .original blockquote { font-size: 1.4rem; }
.welcome figcaption { margin: 0; padding: 0.55rem 1.75rem; border-top: 1px solid var(--rule); color: var(--muted-foreground); font-size: 0.85rem; }

/* The kinds of word */
.ink-binding { color: var(--binding); font-weight: 700; }
.ink-condition { color: var(--condition); font-weight: 700; }
.ink-negation { color: var(--negation); font-weight: 700; }
.ink-alternative { color: var(--alternative); font-weight: 700; font-style: italic; }
.ink-vague { color: var(--vague); background: var(--vague-wash); border-radius: 3px; text-decoration: underline wavy 1px; text-underline-offset: 3px; }

/* A passage beside its requirements */
.column-heads, .passage { display: grid; grid-template-columns: minmax(0, 5fr) minmax(0, 6fr); gap: 0.6rem 2rem; padding: 0.9rem 1.25rem; }
.column-heads h2 { margin: 0; color: var(--muted-foreground); font-size: 0.75rem; letter-spacing: 0.07em; text-transform: uppercase; }
.passage, .heading-row { border-top: 1px solid var(--rule); }
.original, .heading { display: grid; grid-template-columns: minmax(2.2rem, max-content) minmax(0, 1fr); gap: 0.5rem; align-items: baseline; align-content: start; }
.heading-row { display: flex; flex-wrap: wrap; gap: 0.2rem 1rem; align-items: baseline; padding: 0.6rem 1.25rem; background: color-mix(in srgb, var(--desk) 50%, var(--paper)); }
.heading { margin: 0; font: 700 1.15rem var(--font-prose); }
.clause { color: var(--muted-foreground); font: 0.78rem var(--font-code); }
.original blockquote { margin: 0; padding: 0; border: 0; color: inherit; font: 1.1rem / 1.55 var(--font-prose); }
.passage p { margin-block: 0; overflow-wrap: anywhere; }
.idle { padding-block: 0.5rem; }
.idle blockquote span { color: var(--muted-foreground); font-weight: inherit; font-style: inherit; }
.nothing { align-self: center; padding-inline-start: 0.6rem; color: var(--muted-foreground); font-size: 0.8rem; }
.tracing .own { background: var(--own-wash); box-shadow: 0 2px 0 var(--binding); }
.tracing .inherited { background: var(--inherited-wash); }
.governing, .excerpt .context mark { background: var(--context-wash); box-shadow: 0 2px 0 var(--condition); }
.idle blockquote .governing { color: var(--foreground); }
.tracing .apart { opacity: 0.45; }
.requirements { display: grid; align-content: start; gap: 2px; margin: 0; padding: 0; list-style: none; }
.requirements li { display: grid; grid-template-columns: auto minmax(0, 1fr) auto; gap: 0.75rem; align-items: baseline; margin: 0; padding: 0.4rem 0.6rem; border-radius: var(--radius); }
.requirements li.traced { background: var(--inherited-wash); }
.id { color: var(--binding); font: 700 0.8rem var(--font-code); white-space: nowrap; }
button.id { padding: 0.15rem 0.4rem; border: 1px solid var(--own-wash); border-radius: 5px; }
button.id[aria-pressed="true"] { background: var(--binding); color: var(--paper); }
.wording { font-size: 0.95rem; line-height: 1.5; }
.wording .inherited { font-weight: inherit; }
.wording .inherited.ink-plain { color: var(--muted-foreground); }
.tags { display: grid; gap: 0.25rem; justify-items: end; }
.query { display: flex; gap: 0.3rem; padding-top: 0.2rem; color: var(--vague); font-size: 0.82rem; }
.query svg { flex: none; margin-top: 0.15em; }

/* The stages, and the splits that they propose */
.stages { display: grid; grid-template-columns: repeat(4, minmax(0, 1fr)); gap: 0.5rem 1.5rem; margin: 0; padding: 0; list-style: none; }
.stages li { position: relative; margin: 0; }
.stages li + li::before { content: "→" / ""; position: absolute; top: 50%; right: 100%; width: 1.5rem; translate: 0 -50%; color: var(--muted-foreground); text-align: center; }
.stages button { display: flex; gap: 0.75rem; align-items: center; justify-content: start; width: 100%; height: 100%; padding: 0.6rem 0.9rem; text-align: start; }
.stages button:hover { border-color: var(--stage); }
.stages button[aria-pressed="true"] { border-color: var(--stage); box-shadow: 0 0 0 1px var(--stage); }
.stages strong { color: var(--stage); font: 700 2rem / 1 var(--font-prose); }
.stages small, .proposal small { display: block; color: var(--muted-foreground); font-size: 0.8rem; }
.stage-binding, .stage-lists, .stage-splits { --stage: var(--binding); }
.stage-timing { --stage: var(--vague); }
.legend { display: flex; flex-wrap: wrap; gap: 0 0.7rem; margin: 0.15rem 0 0; font-size: 0.8rem; }
p.legend { color: var(--muted-foreground); }
.passage .proposal, .passage .held { display: flex; gap: 0.55rem; align-items: start; margin-top: 0.6rem; font-size: 0.82rem; font-weight: 400; line-height: 1.6; }
.proposal input, .held svg { flex: none; }
.held { color: var(--muted-foreground); }
.held svg { margin-top: 0.2em; }
.held b { color: var(--foreground); }
.branch { display: inline-block; margin-bottom: 0.2rem; padding: 0 0.35rem; background: var(--desk); border: 1px solid var(--rule); border-radius: 4px; }
.in-doubt { margin-inline: -0.5rem; padding: 0.5rem; border: 1px dashed var(--binding); border-radius: var(--radius); }
.proposal .doubt { color: var(--binding); }

/* Context, and attaching it */
.context { display: block; margin: 0.25rem 0 0; padding-inline-start: 0.55rem; border-inline-start: 2px solid var(--condition); font-size: 0.85rem; line-height: 1.45; overflow-wrap: anywhere; }
.context dt { color: var(--condition); font-size: 0.75rem; font-weight: 700; }
.context dd { margin: 0; }
.context dd + dd { margin-top: 0.2rem; }
.context.old, .context.old dt { border-color: var(--rule); color: var(--muted-foreground); }
.mark-count { display: flex; gap: 0.4rem; align-items: center; margin: 0; color: var(--muted-foreground); font-size: 0.85rem; }
.attachments { display: flex; flex-wrap: wrap; gap: 0.2rem 0.75rem; align-items: center; font-size: 0.8rem; outline: 0; }
.original .attachments { margin-top: 0.35rem; }
.attachments > button { display: inline-flex; gap: 0.25rem; align-items: center; color: var(--muted-foreground); text-decoration: none; }
.attachments > button:hover { color: var(--binding); }
.attachments button { font-size: inherit; }
.attachment { margin: 0; color: var(--condition); overflow-wrap: anywhere; }
.original .attachment { flex-basis: 100%; }
.attachment button { margin-inline-start: 0.5rem; }
.refusal { margin: 0; }
.loose { padding: 0.9rem 1.25rem 0; border-color: var(--vague); outline: 0; }
.loose h2 { margin: 0; color: var(--vague); font-size: 1.05rem; }
.loose ul { margin: 0.75rem 0 0; padding: 0; list-style: none; }
.loose li { display: grid; gap: 0.5rem; margin: 0; padding-block: 0.75rem; border-top: 1px solid var(--rule); }
.loose li > button { justify-self: end; }
.loose-end { display: grid; grid-template-columns: 6rem minmax(0, 1fr) auto; gap: 0.2rem 0.75rem; align-items: baseline; font-size: 0.85rem; }
.loose-end p { display: grid; margin: 0; overflow-wrap: anywhere; }
.loose-end q { font: 1.05rem / 1.45 var(--font-prose); }
dialog.row-picker { width: min(44rem, 100vw - 1rem); max-width: none; }
.row-picker hgroup p { max-height: 6rem; overflow: auto; font-family: var(--font-prose); }
.row-picker input { width: 100%; }
.row-picker [role="listbox"] { max-height: 45vh; overflow: auto; }
.row-picker [role="option"] { display: grid; flex: none; gap: 0; height: auto; padding-block: 0.35rem; white-space: normal; overflow-wrap: anywhere; }
.row-picker [role="option"] small { color: var(--muted-foreground); }

/* Changes between editions */
.compared { width: auto; background-color: var(--paper); }
.tally { margin: 0; color: var(--muted-foreground); }
.changes { display: flow-root; margin: 0; padding: 0; list-style: none; overflow: clip; }
.change { display: grid; grid-template-columns: 4.5rem 7.5rem minmax(0, 1fr) 12.5rem; gap: 0.4rem 0.75rem; align-items: baseline; margin: -1px 0 0; padding: 0.75rem 1.25rem; border-top: 1px solid var(--rule); }
.change p { margin: 0; }
/* One sentence needs no count of changed paragraphs. */
.change .bare > :first-child { display: none; }
.fate-retired .wording { color: var(--muted-foreground); text-decoration: line-through; }
.ruling { justify-self: end; }
.candidates { max-width: min(36rem, 95vw); }
.candidates button { height: auto; white-space: normal; text-align: start; }
.whole-text { padding: 1.25rem; font-family: var(--font-prose); }

/* The checklist */
.passed { --status: var(--condition); }
.failed { --status: var(--negation); }
.retest { --status: #e0a020; }
.untested { --status: light-dark(#d9d3c6, #46433e); }
.progress, .progress ul { display: flex; flex-wrap: wrap; gap: 0.4rem 1.25rem; align-items: center; margin: 0; padding: 0; list-style: none; }
.progress li { margin: 0; }
.progress li::before { content: ""; display: inline-block; width: 0.6rem; height: 0.6rem; margin-inline-end: 0.4rem; background: var(--status); border-radius: 50%; }
.meter { display: flex; flex: 1 1 16rem; height: 0.7rem; border-radius: 1rem; overflow: hidden; }
.meter span { background: var(--status); transition: flex-grow 0.2s; }
.checklist { padding: 1rem 1.25rem; }
.checklist td input { width: 100%; }
.duty { padding-block: 0.25rem; overflow-wrap: anywhere; text-align: start; }
.duty p { margin: 0; }
.verdict { display: grid; grid-template-columns: auto auto; gap: 0.3rem; justify-content: start; }
.verdict .badge { grid-column: 1 / -1; }
.verdict [aria-pressed="true"] { background: var(--status); color: var(--paper); }
.excerpt { --popover-width: min(32rem, 92vw); }
.excerpt p { margin: 0; color: var(--muted-foreground); font: 1.05rem / 1.55 var(--font-prose); white-space: pre-wrap; }
.excerpt mark { background: var(--own-wash); color: var(--foreground); }

@media (max-width: 48rem) {
  .checklist td.wrap { flex: 1 0 100%; grid-column: 1 / -1; }
  .loose-end { grid-template-columns: minmax(0, 1fr); justify-items: start; }
  .change { grid-template-columns: auto 1fr; padding-inline: 0.75rem; }
  .change .wording, .ruling { grid-column: 1 / -1; justify-self: start; }
  .stages { grid-template-columns: repeat(2, minmax(0, 1fr)); gap: 0.5rem; }
  .stages li + li::before, .stages small { display: none; }
  .column-heads, .passage, .welcome .passage { grid-template-columns: minmax(0, 1fr); padding-inline: 0.75rem; }
  .column-heads, .heading-row { padding-inline: 0.75rem; }
  .column-heads > :first-child, .nothing { display: none; }
  .requirements li { grid-template-columns: auto minmax(0, 1fr); row-gap: 0; padding-inline: 0.25rem; }
  .tags { grid-column: 2; display: flex; }
}

@media print {
  html, body { background: none; }
  .bar, .actions, [role="tablist"], .attachments button { display: none; }
  .paper { border: 0; box-shadow: none; }
  .passage { break-inside: avoid; }
  .verdict [aria-pressed="true"] { print-color-adjust: exact; }
}
