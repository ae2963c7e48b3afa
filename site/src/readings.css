/* The columns close up, so that a phone shows each row's button without scrolling sideways. */
details :global(table) { min-width: 0; table-layout: auto }
details :global(td) { min-width: 0 }
