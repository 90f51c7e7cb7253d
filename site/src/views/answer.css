.answer { display: grid; grid-template-columns: minmax(0, 1fr); gap: 1rem; align-content: start; width: 100%; max-width: 66rem; margin-inline: auto; padding: 1.5rem clamp(.75rem, 2.5vw, 2rem) 2.5rem; outline: none }
.topline { display: flex; flex-wrap: wrap; align-items: center; justify-content: space-between; margin-block: -.25rem -.85rem; color: var(--primary-text); font-weight: 600 }
header { display: flex; flex-wrap: wrap; gap: .75rem 1.5rem; align-items: end; justify-content: space-between }
.summary { display: grid; gap: .25rem }
.summary h2 { font: 700 clamp(1.8rem, 4vw, 2.6rem) / 1.15 var(--font-heading) }
.instruction, #salt-advice { font-size: 1.15rem; text-wrap: balance }
.unfinished { justify-items: center; align-content: center; min-height: min(32rem, 70dvh) }
.unfinished h2 { font: 700 1.6rem var(--font-heading) }
.stranded { width: 4.5rem; rotate: -8deg }
.unfinished :global(ul) { max-width: 28rem }
.unfinished :global(li) { margin-block: .4rem }

.jump { position: sticky; bottom: .75rem; justify-content: space-between; width: 100%; min-height: 3rem; box-shadow: 0 4px 18px #0005 }

@media (min-width: 60rem) {
  .jump { display: none }
}

/* This holds the tables, so it can't be a grid on paper (see style.css). */
@media print {
  .answer { display: block }
  .answer > :global(* + *) { margin-top: 1rem }
}
