.cut-picker { flex-basis: 100%; padding-inline-start: 2.4rem; outline: none }
label { display: flex; align-items: center; gap: 0.5rem; margin: 0; font-size: inherit; font-weight: 400; white-space: nowrap }
select { flex: 1; min-width: 0; margin: 0 }
.plan { display: flex; align-items: center; gap: 0.1rem }
.plan:has(button) { margin-top: 0.3rem }
[role="status"] { flex: 1 }

/* A finger needs the field at its usual size. */
@media (pointer: fine) {
  select { height: 1.75rem; min-height: 0; padding-block: 0; font-size: inherit }
}
