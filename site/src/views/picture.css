.picture { display: flex; align-items: center; gap: 0.5rem }

/* It's as wide without a picture as with one. */
.picture :global(#picture) { justify-content: end; gap: 2px; width: 54px; height: 34px; padding: 0 2px 0 0 }
.picture :global([role="menuitemradio"]) { padding-block: 2px }
