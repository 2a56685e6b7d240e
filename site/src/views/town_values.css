hgroup { max-width: 52rem }
section :global(td) { height: auto; padding-block: 2px }
section :global(td:has(.value)) { padding-inline: 2px }

.value {
  --tint: var(--hope);
  --strength: 0%;
  display: block;
  padding: 0.2rem 0.6rem;
  border-radius: 0.25rem;
  background: color-mix(in srgb, var(--tint) var(--strength), transparent);
}
.value.loss { --tint: var(--pass) }
