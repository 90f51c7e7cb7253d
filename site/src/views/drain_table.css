/* The columns share any spare width, which would otherwise all go to the last one. */
section :global(table) { table-layout: auto }
section :global(th:last-child) { width: 5rem }
