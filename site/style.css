@import "stet/look";

@palette { color: #4b49c8; gray: neutral }

:root {
  --font-size: 15px;
  --panel-radius: 0.8rem;
  /* Untried pairs are this color wherever they appear. */
  --hole: #ffb43a;
}

html, body { background: var(--sidebar) }
.app * { scrollbar-width: thin }

.app { max-width: 104rem; margin-inline: auto; padding: 0 clamp(0.75rem, 2vw, 1.5rem) 2rem }

.top { display: flex; align-items: center; gap: 0.15rem; padding-block: 0.7rem }
.top > svg { flex: none; width: 1.6rem; height: 1.6rem; color: var(--primary-text) }
.top hgroup { display: flex; align-items: baseline; gap: 0.9rem; margin-inline: 0.45rem auto }
.top h1 { margin: 0; font-size: 1.25rem; white-space: nowrap }
.top p { margin: 0; color: var(--muted-foreground) }

/* On a phone the buttons keep their size, and the title makes room for them. */
@media screen and (max-width: 27rem) {
  .top { gap: 0 }
  .top > svg { display: none }
  .top hgroup { margin-inline-start: 0 }
  .top h1 { font-size: 1rem; white-space: normal }
}

.workspace { display: grid; grid-template-columns: minmax(0, 1fr); align-items: start; gap: 1rem }
.workspace > .stack { --gap: 1rem; min-width: 0 }

@media screen and (min-width: 77rem) {
  .workspace { grid-template-columns: minmax(0, 1fr) clamp(24rem, 100% - 57rem, 36rem) }
  .workspace:has(> .enlarged) { grid-template-columns: minmax(0, 1fr) }
}

.panel {
  min-width: 0;
  padding: 0.9rem 1.1rem;
  border: 1px solid var(--border);
  border-radius: var(--panel-radius);
  background: var(--card);
}

/* A field that looks like plain text until someone goes near it. */
input.quiet { width: 100%; min-width: 0; padding-inline: 0.45rem; background: none }
input.quiet:not(:hover, :focus, [aria-invalid="true"]) { border-color: transparent; box-shadow: none }
input.quiet[aria-invalid="true"] { color: var(--destructive); background: var(--destructive-soft) }

/* The tables of jobs and of proposals. row_table.stet sets the variables for their columns' widths. */
.jobs { --row-background: var(--card); margin-inline: 0; padding-inline: 0 }
.jobs table { width: 100%; margin-inline: 0 }
.jobs :is(td, th) { padding-inline: 0.6rem }
.jobs td { height: 2.4rem; padding-block: 0 }
.jobs td:has(input, button) { padding-inline: 0.1rem; text-overflow: clip }
.jobs .job-number { color: var(--muted-foreground) }
.row-time { display: flex; align-items: center; justify-content: end }
.row-time > input { text-align: end }
.row-time > :is(input, span) { padding-inline: 0.2rem }
.row-time > .source { flex: none; color: var(--muted-foreground) }
.time-source { text-align: start; white-space: normal }
.time-source p { margin: 0 }
.jobs .setting input:placeholder-shown:not(:focus) { border: 1px dashed var(--input) }
.jobs .pin[aria-pressed="true"] svg { color: var(--primary-text); fill: currentColor }
.jobs tr.has-pair { --row-background: var(--selected) }
/* With a width for every column, the spare room is shared among them. */
.jobs th:nth-last-child(2) { width: var(--minutes-width) }
.under-table { align-items: center }
.cell-label { display: none }
.scroll-hint { display: flex; align-items: center; gap: 0.35rem }
.scroll-hint svg { flex: none }

/* A row's pairs, minutes and buttons stay in view, and its settings scroll under them. */
@media screen and (width > 40rem) {
  .jobs .setting input { scroll-margin-inline: var(--number-width) calc(var(--pairs-width) + var(--minutes-width) + var(--actions-width)) }
  .jobs tr[aria-rowindex] > td:nth-last-child(-n + 3) { position: sticky; z-index: 1; background-color: var(--row-background) }
  .jobs tr[aria-rowindex] > th:nth-last-child(-n + 3) { position: sticky; z-index: 3 }
  .jobs tr[aria-rowindex] > :nth-last-child(1) { inset-inline-end: 0 }
  .jobs tr[aria-rowindex] > :nth-last-child(2) { inset-inline-end: var(--actions-width) }
  .jobs tr[aria-rowindex] > :nth-last-child(3) { inset-inline-end: calc(var(--minutes-width) + var(--actions-width)) }
  .scroll-hint + .jobs tr[aria-rowindex] > :nth-last-child(3) { border-inline-start: 1px solid var(--border) }
}

/* On a phone each row wraps, with its figures on the first line and its labeled values under them. */
@media screen and (max-width: 40rem) {
  .jobs :is(table, thead, tbody) { display: block; min-width: 0 }

  .jobs tr[aria-rowindex] {
    display: flex;
    flex-wrap: wrap;
    align-items: center;
    height: auto;
    padding-block: 0.3rem;
    border-bottom: 1px solid var(--border);
  }

  .jobs tr[aria-rowindex] > * {
    position: static;
    flex: none;
    min-width: 0;
    max-width: 100%;
    height: auto;
    border: 0;
    background: none;
    box-shadow: none;
  }

  /* The number, the minutes and the buttons each have a share of the first line, and the pairs have the rest. */
  .jobs { --number-share: calc(100% / 8); --minutes-share: calc(100% / 3); --actions-share: calc(100% / 4) }
  .jobs tr[aria-rowindex] > :first-child { width: var(--number-share); order: -1; text-align: start }
  .jobs tr[aria-rowindex] > :nth-last-child(-n + 3) { order: -1 }
  .jobs tr[aria-rowindex] > :nth-last-child(3) { width: calc(100% - var(--number-share) - var(--minutes-share) - var(--actions-share)); padding-inline: 0 }
  .jobs tr[aria-rowindex] > :nth-last-child(2) { width: var(--minutes-share) }
  .jobs tr[aria-rowindex] > :last-child { width: var(--actions-share) }

  /* A value has a third of the row, or as much more as its name needs. */
  .jobs tr[aria-rowindex] > td.setting { width: max-content; min-width: calc(100% / 3); white-space: normal; overflow-wrap: anywhere }
  .jobs .setting input { field-sizing: content }
  .jobs th:not(:first-child, :nth-last-child(-n + 3)) { display: none }
  .cell-label { display: block; margin-top: 0.25rem; overflow: hidden; text-overflow: ellipsis; font-size: 0.75rem; color: var(--muted-foreground) }
  .typed .cell-label { padding-inline: 0.5rem }
  .jobs th button { padding-inline: 0 }
  .jobs th:first-child svg { display: none }
}

.suggestions { min-width: 15rem }
.suggestions [role="option"] { display: flex; justify-content: space-between; gap: 1.5rem }

.panel > header { display: flex; flex-wrap: wrap; align-items: center; justify-content: space-between; gap: 0.5rem 1rem }
.panel h2 { display: flex; align-items: center; gap: 0.45rem; margin: 0; font-size: 1.05rem }
.panel h2 svg { color: var(--primary-text) }
.panel hgroup p { margin: 0.15rem 0 0; color: var(--muted-foreground) }
.panel.stack, .panel .stack { --gap: 0.75rem }
.panel [role="tablist"] { margin-top: -0.5rem }
.panel [role="tabpanel"] { min-width: 0; margin: 0; padding: 0 }
.count { padding: 0 0.4rem; border-radius: 1rem; font-size: 0.8rem; background: var(--secondary) }

/* A sentence about the plan, often with a button that acts on it. */
.note {
  display: flex;
  align-items: center;
  flex-wrap: wrap;
  gap: 0.3rem 0.6rem;
  min-height: 2.6rem;
  padding: 0.35rem 0.5rem 0.35rem 0.75rem;
  border-radius: var(--radius);
  background: var(--muted);
  font-size: 0.93rem;
}

.note p { flex: 1 1 14rem; margin: 0; overflow-wrap: anywhere }
.note > svg, .note button { flex: none }
.note > div { flex: 1 }
.note button { margin-inline-start: auto; border: 1px solid var(--border); background: var(--card) }
.note button:hover { background: var(--secondary) }
.note.mistake { background: var(--destructive-soft) }
.note.mistake > svg { color: var(--destructive) }
.note.saving { background: var(--selected) }
.note.saving > svg { color: var(--primary-text) }
.note:is(.caution, .left-over) { background: var(--warning-soft) }
.note:is(.caution, .left-over) > svg { color: var(--warning) }

/* A question or a notice may quote a long name. */
[role="alertdialog"] :is(h2, p), .toast { overflow-wrap: anywhere }

/* The dialogs that import and export. */
dialog.exchange { width: min(60rem, 100vw - 1.5rem); max-width: none; --code-max-height: min(20rem, 45dvh) }
.exchange .stack { --gap: 0.8rem; min-width: 0; max-width: none }
.exchange :is(h2, p, footer, [role="tabpanel"]) { margin: 0; padding: 0; border: 0 }
.exchange textarea { min-height: 9rem; max-height: 40dvh; font-family: var(--font-mono, monospace); white-space: pre }
