.miniature { display: block; width: 100%; height: auto; border-radius: 3px; background: var(--linen) }
