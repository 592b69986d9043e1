.narration {
  display: flex;
  align-items: center;
  min-height: calc(2lh + 0.5rem);
  margin: 0;
  padding: 0.25rem 0.75rem;
  border-radius: 6px;
  background: #ffd86614;
  color: #ffeab0;
  font-size: 1.05rem;
  line-height: 1.25;
}

.scrubber { display: flex; align-items: center; gap: 0.75rem }
.scrubber input { flex: 1; min-width: 0; accent-color: var(--beam) }

.steppers { display: grid; grid-template-columns: repeat(4, 1fr); gap: 0.6rem 1rem }
.stepper { display: grid; grid-template-columns: repeat(3, 1fr); gap: 0.25rem 3px }
.stepper button { min-width: 0; padding-inline: 0 }
.stepper .playing { background: var(--beam); color: var(--night) }
.reading { grid-column: 1 / -1; color: var(--foreground); white-space: nowrap }
.speed { gap: 0.25rem }

@media (width < 620px) {
  .narration { min-height: calc(3lh + 0.5rem) }
  .steppers { grid-template-columns: 1fr 1fr }
  .scrubber { flex-wrap: wrap; justify-content: space-between }
  .scrubber input { order: 1; flex-basis: 100% }
}
