.case-file { width: min(38rem, 100vw - 2rem); background: var(--paper); color: var(--ink) }
