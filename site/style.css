@import "stet/look";

@palette { color: #f2a56e; gray: cool }

:root { --glass: rgb(16 22 52 / 0.86); --apricot: #ffc48e; --font-heading: "Iowan Old Style", Palatino, Georgia, serif; }

html, body { margin: 0; height: 100%; overflow: hidden; background: #f2f1f0; }
canvas { position: fixed; inset: 0; width: 100%; height: 100%; touch-action: none; cursor: crosshair; }

.ring {
  position: fixed; width: 1.25rem; height: 1.25rem; translate: -50% -50%; pointer-events: none;
  border: 2px solid var(--apricot); border-radius: 50%; outline: 2px solid var(--glass);
}

.controls, .notice {
  position: fixed; left: 50%; translate: -50%; width: max-content; max-width: calc(100vw - 1.5rem);
  color: white; background: var(--glass); border-radius: 1rem; user-select: none;
}

.notice { top: 1rem; margin: 0; padding: 0.6rem 1.2rem; text-align: center; pointer-events: none; }
.notice h1 { margin: 0; font: italic 1.5rem/1.4 var(--font-heading); }
.notice p { margin: 0; font-size: 0.85rem; opacity: 0.85; }
.notice.kept { top: auto; bottom: 5.1rem; padding: 0.25rem 0.8rem; font-size: 0.78rem; font-variant-numeric: tabular-nums; }

.controls { bottom: 1rem; display: flex; align-items: center; gap: 0.2rem; padding: 0.5rem 0.7rem 0.65rem 1.1rem; overflow: hidden; }
.controls button { color: inherit; }
.controls button[aria-pressed="true"] { color: #1a1838; background: var(--apricot); }
.date { min-width: 8.6rem; }
.date h2 { margin: 0; font: italic 1.05rem/1.3 var(--font-heading); }
.date p { margin: 0; font-size: 0.78rem; font-variant-numeric: tabular-nums; opacity: 0.8; }
.year { position: absolute; left: 0; bottom: 0; height: 3px; background: var(--apricot); }

/* Like the other notices, Keep's words let a press through to the salt. */
.toasts { --toasts-inset: auto 0 7.5rem 0; width: max-content; margin-inline: auto; align-items: center; }
.toasts, .toast { pointer-events: none; }
.toast { padding: 0.5rem 1.1rem; color: white; background: var(--glass); border: none; border-radius: 1rem; box-shadow: none; }
.toast button { display: none; }

@media (width < 46rem) {
  .controls button span { display: none; }
}

@media (width < 28rem) {
  .controls { gap: 0; max-width: calc(100vw - 0.5rem); padding-inline: 0.8rem 0.3rem; }
  .controls button { flex: 0 1 2.75rem; width: 2.75rem; min-width: 0; padding-inline: 0; }
  .date { min-width: 7.25rem; }
}
