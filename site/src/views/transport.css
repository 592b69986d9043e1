.scrubber { display: flex; align-items: center; gap: 0.75rem }
.scrubber input { flex: 1; min-width: 0; accent-color: var(--beam) }

.steppers { display: grid; grid-template-columns: repeat(4, 1fr); gap: 0.6rem 1rem }
.stepper { display: grid; grid-template-columns: repeat(3, 1fr); gap: 0.25rem 3px }
.stepper button { min-width: 0; padding-inline: 0 }
.stepper .playing { background: var(--beam); color: var(--night) }
.reading { grid-column: 1 / -1; color: var(--foreground); white-space: nowrap }
.speed { gap: 0.25rem }

@media (width < 620px) {
  .steppers { grid-template-columns: 1fr 1fr }
  .scrubber { flex-wrap: wrap; justify-content: space-between }
  .scrubber input { order: 1; flex-basis: 100% }
}
