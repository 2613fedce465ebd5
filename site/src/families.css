ul { min-height: 2.75rem; margin: 0; padding: 0; list-style: none; outline: none }
li { margin: 0 }

.family {
  display: flex;
  align-items: center;
  border-radius: 1rem;
  background: #0a1a19aa;
}

.family button { border-radius: 50% }
.swatch { width: 0.95rem; height: 0.95rem; border: 0.27rem solid; border-radius: 50% }

@media (width < 34rem) {
  ul { grid-column: 1 / -1 }
}
