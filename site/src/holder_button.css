label :global(input) { width: 100%; max-width: none }
