article {
  --writing-size: 1.08rem;
  display: grid;
  grid-template-columns: repeat(auto-fit, minmax(min(100%, 22rem), 1fr));
  align-items: start;
  gap: 1.5rem 3rem;
}

.tallies { display: grid; margin-top: 0.5rem }
.tally { display: grid; grid-template-columns: 5rem 1fr 1fr; align-items: center; overflow-wrap: anywhere }

.lost, .won {
  display: flex;
  align-items: center;
  gap: 0.5rem;
  padding-block: 0.35rem;
  font-size: 0.85rem;
  color: var(--muted-foreground);
  white-space: nowrap;
}

.lost { justify-content: end; border-right: 1px solid var(--input) }
i { height: 1.4rem }
.lost i { border-radius: 4px 0 0 4px; background: var(--dispute) }
.won i { border-radius: 0 4px 4px 0; background: var(--estimate) }
