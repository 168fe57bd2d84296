.report { padding: 0.75rem 1rem; border-color: var(--primary); scroll-margin-top: 4.5rem }
.report h2 { margin: 0; font-size: 1.15rem }
.report p { margin: 0.75rem 0 0.25rem }
.report ul { margin: 0 }
@media screen { .report ul { max-height: 12rem; overflow-y: auto } }
